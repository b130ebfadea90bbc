// Controls that more than one panel uses.
import browser
import ../paint/surface { Extent, extent_of }
import ../rules/grip { handle_taken, hundredths }
import ../rules/light { Distance, farthest, in_km, nearest }
import ../rules/shapes { Point }

// What a finger on a slider is doing. One that's braking has landed to stop a gliding page.
type Finger = lifted | resting(on_value: Int?) | braking | moving | scrolling

// The browser sets a slider as soon as a finger lands, before it knows whether that's to scroll.
// This one waits until the finger lifts or moves, since the browser only follows one that goes
// sideways.
pub view Slider(label: Str, reading: Str, min: Int, max: Int, setting: Int, on.slide: Int) {
  var finger = Finger.lifted

  fn hear_input(value: Int, handle: EventHandle) {
    match @finger {
      :lifted | :moving => return on.slide(value)
      :resting(_) => @finger = :resting(value)
      :braking | :scrolling => {}
    }

    // The browser has already moved the thumb.
    input = event_of(handle)?.target?.as<HTMLInputElement>() else panic("it's the slider's event")
    input.value = "{setting}"
  }

  // The browser doesn't let a touch be canceled if it lands while the page is still gliding.
  fn land(handle: EventHandle) {
    @finger = if event_of(handle)?.cancelable == true { :resting(none) } else { :braking }
  }

  fn lift() {
    if @finger is :resting(some(tapped)) { on.slide(tapped) }
    @finger = :lifted
  }

  <input
    type="range"
    aria-label={label}
    aria-valuetext={reading}
    min={min}
    max={max}
    value={setting}
    on.input={hear_input(value, event.handle)}
    on.touchstart={land(event.handle)}
    on.touchmove={if @finger is :resting(_) | :braking { @finger = :moving }}
    on.pointercancel={if @finger != :lifted { @finger = :scrolling }}
    on.touchend={lift()}
    on.touchcancel={@finger = :lifted}
  />
}

// A slider on a row of its own, between its label and its reading.
pub view SliderRow(label: Str, reading: Str, min: Int, max: Int, setting: Int, on.slide: Int) {
  <label class="slider">
    <span>{label}</span>
    <Slider
      label={label}
      reading={reading}
      min={min}
      max={max}
      setting={setting}
      on.slide={on.slide(value)}
    />
    <span class="figure">{reading}</span>
  </label>
}

pub view DistanceSlider(label: Str, distance: Distance, on.slide: Distance) {
  <SliderRow
    label={label}
    reading={in_km(distance)}
    min={nearest}
    max={farthest}
    setting={distance}
    on.slide={on.slide(value)}
  />
}

// Where a slider or a drag would put one of the air's layers.
pub data LayerMove { index: Int, meters: F64, degrees: F64 }

// A canvas that fills its parent, and keeps `extent` up to date.
pub view FittedCanvas(edit extent: Extent, ...canvas) {
  <canvas
    role="img"
    on.mount={ResizeObserver(_ => @extent = extent_of(element)).observe(element)}
    ...
  ></canvas>
}

pub data Drag { handle: Int, to: Point }

// `offset` is from the pointer to the handle's middle, so that the handle doesn't jump.
data Grip { pointer: Int, handle: Int, offset: Point }

// A fitted canvas with points on it that can be dragged, one at a time. They're listed in the order
// that they're painted. While a finger holds one, the browser isn't allowed to take it over for
// scrolling.
pub view HandledCanvas(
  id: Literal,
  label: Str,
  edit extent: Extent,
  handles: [Point],
  on.pull: Drag,
) {
  var grip: Grip? = none
  var is_over_handle = false

  fn grip_at(event: PointerEvent) -> Grip? {
    offsets = handles.map(((x, y)) => (x - event.x, y - event.y))
    handle = try handle_taken(offsets.map(((x, y)) => hundredths(x.hypot(y))))
    Grip { pointer: event.id, handle, offset: offsets[handle] }
  }

  fn follow_pointer(event: PointerEvent) {
    @is_over_handle = grip_at(event) is not none
    if @grip is some(held) and held.pointer == event.id {
      on.pull(Drag { handle: held.handle, to: (event.x + held.offset.0, event.y + held.offset.1) })
    }
  }

  fn let_go(event: PointerEvent) {
    if @grip?.pointer == event.id { @grip = none }
  }

  <FittedCanvas
    id={id}
    aria-label={label}
    extent={edit @extent}
    class.grabbable={@is_over_handle or @grip is not none}
    on.pointerdown={if @grip is none and event.button == 0 { @grip = grip_at(event) }}
    on.pointermove={follow_pointer(event)}
    on.pointerup={let_go(event)}
    on.pointercancel={let_go(event)}
    on.touchmove={if @grip is not none { event.prevent_default() }}
  />
}
