// The air from the side, where the player drags its layers into place.
import ../game
import ../paint/profile { layer_handles, paint_attempt, paint_handles, paint_profile, profile_plot }
import ../paint/side_view
import ../paint/surface { Extent, fresh_pen }
import ../rules/air { Air }
import ../rules/fit { band_middles, readings }
import ../rules/light { Distance, Eye, eye_near }
import ../rules/scene { Scene }
import ../rules/weather { challenge_forecast }
import ../workshop
import ./controls { Drag, HandledCanvas, LayerMove }

pub view Charts() {
  <section class="panel" aria-labelledby="fit-title">
    <header>
      <h2 id="fit-title">"Fit the air"</h2>
      <p class="muted forecast">
        if game.place is :challenge(_) {
          {challenge_forecast(game.weather)}
        } else {
          "{game.weather.title}. {game.weather.forecast}"
        }
      </p>
    </header>
    <div class="charts">
      <SideView shown={game.prediction} looks={game.survey.looks} pole_site={game.trial.pole_site}/>
      <Profile
        air={game.prediction.air}
        attempt={if game.survey.is_over() { game.survey.model } else { none }}
        on.move={game.move_layer(value.index, value.meters, value.degrees)}
      />
    </div>
  </section>
}

pub view WorkshopCharts() {
  <section class="panel" aria-labelledby="fit-title">
    <header>
      <h2 id="fit-title">"Shape the air"</h2>
      <p class="muted">"Drag the lettered layers, or use their sliders."</p>
    </header>
    <div class="charts">
      <SideView shown={workshop.bench.scene()} looks={[]} pole_site={workshop.bench.pole_site}/>
      <Profile
        air={workshop.design.air}
        on.move={workshop.move_layer(value.index, value.meters, value.degrees)}
      />
    </div>
  </section>
}

view SideView(shown: Scene, looks: [Eye], pole_site: Distance) {
  var extent = Extent {}
  live chart = side_view.side_plot(@extent)

  // The pole can only be read while the telescope is open.
  live seen = if game.telescope is some(scene) and scene.pole is some(distance) {
    band_middles(readings(scene.air, game.eye_height, distance))
  } else {
    []
  }

  task paint {
    restart on @extent, @seen, shown, game.eye_height, looks, pole_site

    pen = fresh_pen("side", @extent) else return
    (air, eye_height) = (shown.air, game.eye_height)
    side_view.paint_desert(pen, @chart, air)
    if shown.subject is some(placed) { side_view.paint_landmark(pen, @chart, placed) }
    side_view.paint_fan(pen, @chart, air, eye_height, if @seen.is_empty() { 0.3 } else { 0.08 })
    if shown.pole is some(distance) {
      side_view.paint_pole(pen, @chart, distance)
      side_view.paint_readings(pen, @chart, air, eye_height, distance, @seen)
    } else {
      side_view.paint_pole_site(pen, @chart, pole_site)
    }

    side_view.paint_mast(pen, @chart, looks, eye_height)
  }

  <figure>
    <HandledCanvas
      id="side"
      label="The rays from your eye, seen from the side"
      extent={edit @extent}
      handles={[@chart.point(0.0, game.eye_height)]}
      on.pull={game.move_eye(eye_near(@chart.value_at(value.to).1))}
    />
    <figcaption>"Side view"</figcaption>
  </figure>
}

// With an `attempt` to compare it with, the air is the true one, and can't be dragged.
view Profile(air: Air, attempt: Air? = none, on.move: LayerMove) {
  var extent = Extent {}
  live chart = profile_plot(@extent)

  task paint {
    restart on @extent, air, attempt

    pen = fresh_pen("profile", @extent) else return
    paint_profile(pen, @chart, air)
    if attempt is some(model) {
      paint_attempt(pen, @chart, model)
    } else {
      paint_handles(pen, @chart, air)
    }
  }

  fn drag_layer(drag: Drag) {
    (degrees, meters) = @chart.value_at(drag.to)
    on.move(LayerMove { index: drag.handle, meters, degrees })
  }

  <figure>
    <HandledCanvas
      id="profile"
      label="The air's temperature at each height"
      extent={edit @extent}
      handles={if attempt is none { layer_handles(@chart, air) } else { [] }}
      on.pull={drag_layer(value)}
    />
    <figcaption>
      "Temperature"
      if attempt is not none {
        <span class="truth">"— true"</span>
        <span class="attempt">"- - yours"</span>
      }
    </figcaption>
  </figure>
}
