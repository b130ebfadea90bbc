// The eye's height on the mast, and the ride that takes it up and down.
import ./place
import ./progress
import ./rules/light { Eye, eye_near, first_eye, highest_eye, lowest_eye }
import ./workshop

const ride_meters_a_second = 1.8

// The workshop's eye isn't this one. It's in the address, with the workshop's other settings.
var round_eye: Eye = first_eye
var ride_height: F64? = none

pub live eye = if place.current is :workshop { workshop.bench.eye } else { @round_eye }
pub live is_riding = @ride_height is not none

live are_looks_free = match place.current {
  :round(name, _) => progress.of(name).survey.is_over()
  :workshop => true
  :bad_link => false
}

// The eye is only between two whole meters during a ride.
pub live eye_height = if @ride_height is some(meters) and @are_looks_free {
  meters
} else {
  F64(@eye)
}

task start_afresh {
  restart on place.current

  @ride_height = none
  @round_eye = first_eye
}

task ride {
  run while @is_riding

  var meters = F64(@eye), direction = 1.0, last_frame = await Window.next_frame()
  loop {
    now = await Window.next_frame()
    climb = direction * ride_meters_a_second * min(now - last_frame, 200.0) / 1000.0
    last_frame = now
    meters = (meters + climb).clamp(F64(lowest_eye), F64(highest_eye))
    @ride_height = meters
    set_eye(eye_near(meters))
    if meters == F64(highest_eye) { direction = -1.0 }
    if meters == F64(lowest_eye) { direction = 1.0 }
  }
}

fn set_eye(to: Eye) {
  if place.current is :workshop { workshop.move_eye(to) } else { @round_eye = to }
}

pub fn start_ride() {
  if @are_looks_free { @ride_height = F64(@eye) }
}

// This also ends a ride.
pub fn move_eye(to: Eye) {
  @ride_height = none
  set_eye(to)
}
