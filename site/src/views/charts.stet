// The air from the side, where the player drags its layers into place.
import ../game
import ../paint/profile { layer_handles, paint_attempt, paint_handles, paint_profile, profile_plot }
import ../paint/side_view
import ../paint/surface { Extent, fresh_pen }
import ../rules/fit { band_middles, readings }
import ../rules/light { eye_near }
import ./controls { Drag, HandledCanvas }

pub view Charts() {
  <section class="panel" aria-labelledby="fit-title">
    <header>
      <h2 id="fit-title">"Fit the air"</h2>
      <p class="muted">"{game.sky.title}. {game.sky.forecast}"</p>
    </header>
    <div class="charts">
      <SideView/>
      <Profile/>
    </div>
  </section>
}

view SideView() {
  var extent = Extent {}
  live chart = side_view.side_plot(@extent)

  // The pole can only be read while the telescope is open.
  live seen = if game.telescope is some(desert) and desert.pole is some(distance) {
    band_middles(readings(desert.air, game.eye_height, distance))
  } else {
    []
  }

  task paint {
    restart on @extent,
      @seen,
      game.prediction,
      game.eye_height,
      game.notes.looks,
      game.trial.pole_site

    pen = fresh_pen("side", @extent) else return
    (air, eye_height) = (game.prediction.air, game.eye_height)
    side_view.paint_desert(pen, @chart, air)
    if game.guess is some(placed) { side_view.paint_landmark(pen, @chart, placed) }
    side_view.paint_fan(pen, @chart, air, eye_height, if @seen.is_empty() { 0.3 } else { 0.08 })
    if game.prediction.pole is some(distance) {
      side_view.paint_pole(pen, @chart, distance)
      side_view.paint_readings(pen, @chart, air, eye_height, distance, @seen)
    } else {
      side_view.paint_pole_site(pen, @chart, game.trial.pole_site)
    }

    side_view.paint_mast(pen, @chart, game.notes.looks, eye_height)
  }

  <figure>
    <HandledCanvas
      id="side"
      label="The rays from your eye, seen from the side"
      extent={edit @extent}
      handles={[@chart.point(0.0, game.eye_height)]}
      on.pull={game.move_eye(eye_near(@chart.value_at(value.to).1))}
    />
    <figcaption>"Side view"</figcaption>
  </figure>
}

view Profile() {
  var extent = Extent {}
  live chart = profile_plot(@extent)

  task paint {
    restart on @extent, game.prediction.air, game.notes

    pen = fresh_pen("profile", @extent) else return
    paint_profile(pen, @chart, game.prediction.air)
    if game.notes.is_over() {
      paint_attempt(pen, @chart, game.notes.model)
    } else {
      paint_handles(pen, @chart, game.notes.model)
    }
  }

  fn drag_layer(drag: Drag) {
    (degrees, meters) = @chart.value_at(drag.to)
    game.move_layer(drag.handle, meters, degrees)
  }

  <figure>
    <HandledCanvas
      id="profile"
      label="The air's temperature at each height"
      extent={edit @extent}
      handles={if game.notes.is_over() { [] } else { layer_handles(@chart, game.notes.model) }}
      on.pull={drag_layer(value)}
    />
    <figcaption>
      "Temperature"
      if game.notes.is_over() {
        <span class="truth">"— true"</span>
        <span class="attempt">"- - yours"</span>
      }
    </figcaption>
  </figure>
}
