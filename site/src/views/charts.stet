// The air from the side, where the player drags its layers into place.
import ../game
import ../paint/profile { layer_handles, paint_handles, paint_profile, profile_plot }
import ../paint/surface { Extent, fresh_pen }
import ./controls { Drag, HandledCanvas }

pub view Charts() {
  <section class="panel" aria-labelledby="fit-title">
    <header>
      <h2 id="fit-title">"Fit the air"</h2>
      <p class="muted">"{game.sky.title}. {game.sky.forecast}"</p>
    </header>
    <div class="charts">
      <Profile/>
    </div>
  </section>
}

view Profile() {
  var extent = Extent {}
  live chart = profile_plot(@extent)

  task paint {
    restart on @extent, game.notes.model

    pen = fresh_pen("profile", @extent) else return
    paint_profile(pen, @chart, game.notes.model)
    paint_handles(pen, @chart, game.notes.model)
  }

  fn drag_layer(drag: Drag) {
    (degrees, meters) = @chart.value_at(drag.to)
    game.move_layer(drag.handle, meters, degrees)
  }

  <figure>
    <HandledCanvas
      id="profile"
      label="The air's temperature at each height"
      extent={edit @extent}
      handles={layer_handles(@chart, game.notes.model)}
      on.pull={drag_layer(value)}
    />
    <figcaption>"Temperature"</figcaption>
  </figure>
}
