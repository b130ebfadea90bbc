// The workshop's state, which is all in the address. Each change replaces that, so Back leaves.
import router
import widgets/toasts
import ./place
import ./rules/bench { Bench, bench_at, opening }
import ./rules/design { Design }
import ./rules/light { Distance, Eye }

live asked_for = bench_at(name => router.query(name))
pub live bench = @asked_for else opening
pub live design = @bench.design

task mend_address {
  run while place.current is :workshop and @asked_for is none

  notice = "That workshop address couldn't be read, so this is the opening scene."
  toasts.show(notice, kind: :warning, duration: 0s)
  router.replace(opening.address())
}

fn change_to(changed: Bench) {
  if changed != @bench { router.replace(changed.address()) }
}

pub fn redesign(design: Design) { change_to(Bench { ..@bench, design }) }

pub fn move_layer(index: Int, meters: F64, degrees: F64) {
  redesign(@design.with_layer_moved(index, meters, degrees))
}

pub fn move_eye(eye: Eye) { change_to(Bench { ..@bench, eye }) }

pub fn move_pole(pole_site: Distance) { change_to(Bench { ..@bench, pole_site }) }

pub fn send_or_fetch_pole() {
  change_to(Bench { ..@bench, is_pole_out: not @bench.is_pole_out })
}
