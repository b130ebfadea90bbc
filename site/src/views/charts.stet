// The air from the side, where the player drags its layers into place.
import ../game
import ../mast
import ../paint/profile { layer_handles, paint_attempt, paint_handles, paint_profile, profile_plot }
import ../paint/side_view
import ../paint/surface { Extent, fresh_pen }
import ../rules/air { Air }
import ../rules/fit { band_middles, readings }
import ../rules/light { Distance, Eye, eye_near }
import ../rules/round { Round }
import ../rules/scene { Scene }
import ../rules/weather { challenge_forecast }
import ../telescope
import ../workshop
import ./controls { Drag, HandledCanvas, LayerMove }

pub view Charts(round: Round) {
  <section class="panel" aria-labelledby="fit-title">
    <header>
      <h2 id="fit-title">"Fit the air"</h2>
      <p class="muted forecast">
        if round.name is :challenge(_) {
          {challenge_forecast(round.weather())}
        } else {
          "{round.weather().title}. {round.weather().forecast}"
        }
      </p>
    </header>
    <div class="charts">
      <SideView
        shown={round.prediction()}
        looks={round.survey.looks}
        pole_site={round.trial.pole_site}
      />
      <Profile
        air={round.prediction().air}
        attempt={if round.survey.is_over() { copy round.survey.model } else { none }}
        on.move={game.move_layer(round, value.index, value.meters, value.degrees)}
      />
    </div>
  </section>
}

pub view WorkshopCharts() {
  <section class="panel" aria-labelledby="fit-title">
    <header>
      <h2 id="fit-title">"Shape the air"</h2>
      <p class="muted">"Drag the lettered layers, or use their sliders."</p>
    </header>
    <div class="charts">
      <SideView shown={workshop.bench.scene()} looks={[]} pole_site={workshop.bench.pole_site}/>
      <Profile
        air={workshop.design.air}
        on.move={workshop.move_layer(value.index, value.meters, value.degrees)}
      />
    </div>
  </section>
}

view SideView(shown: Scene, looks: [Eye], pole_site: Distance) {
  var extent = Extent {}
  live chart = side_view.side_plot(@extent)

  // The pole can only be read while the telescope is open.
  live seen = if telescope.shown is some(scene) and scene.pole is some(distance) {
    band_middles(readings(scene.air, mast.eye_height, distance))
  } else {
    []
  }

  task paint {
    restart on @extent, @seen, shown, mast.eye_height, looks, pole_site

    pen = fresh_pen("side", @extent) else return
    (air, eye_height) = (shown.air, mast.eye_height)
    side_view.paint_desert(pen, @chart, air)
    if shown.subject is some(placed) { side_view.paint_landmark(pen, @chart, placed) }
    side_view.paint_fan(pen, @chart, air, eye_height, if @seen.is_empty() { 0.3 } else { 0.08 })
    if shown.pole is some(distance) {
      side_view.paint_pole(pen, @chart, distance)
      side_view.paint_readings(pen, @chart, air, eye_height, distance, @seen)
    } else {
      side_view.paint_pole_site(pen, @chart, pole_site)
    }

    side_view.paint_mast(pen, @chart, looks, eye_height)
  }

  <figure>
    <HandledCanvas
      id="side"
      label="The rays from your eye, seen from the side"
      extent={edit @extent}
      handles={[@chart.point(0.0, mast.eye_height)]}
      on.pull={mast.move_eye(eye_near(@chart.value_at(value.to).1))}
    />
    <figcaption>"Side view"</figcaption>
  </figure>
}

// With an `attempt` to compare it with, the air is the true one, and can't be dragged.
view Profile(air: Air, attempt: Air? = none, on.move: LayerMove) {
  var extent = Extent {}
  live chart = profile_plot(@extent)

  task paint {
    restart on @extent, air, attempt

    pen = fresh_pen("profile", @extent) else return
    paint_profile(pen, @chart, air)
    if attempt is some(model) {
      paint_attempt(pen, @chart, model)
    } else {
      paint_handles(pen, @chart, air)
    }
  }

  fn drag_layer(drag: Drag) {
    (degrees, meters) = @chart.value_at(drag.to)
    on.move(LayerMove { index: drag.handle, meters, degrees })
  }

  <figure>
    <HandledCanvas
      id="profile"
      label="The air's temperature at each height"
      extent={edit @extent}
      handles={if attempt is none { layer_handles(@chart, air) } else { [] }}
      on.pull={drag_layer(value)}
    />
    <figcaption>
      "Temperature"
      if attempt is not none {
        <span class="truth">"— true"</span>
        <span class="attempt">"- - yours"</span>
      }
    </figcaption>
  </figure>
}
