// The telescope, and the mast that raises and lowers it.
import browser
import ../game
import ../paint/eyepiece { paint_reticle, paint_shimmering }
import ../paint/plate { expose }
import ../paint/surface { Extent, extent_of, fresh_pen }
import ../rules/light { highest_eye, lowest_eye }

pub view Viewer() {
  <section class="panel viewer" aria-labelledby="look-title">
    <header>
      <h2 id="look-title">"Raise your eye"</h2>
      <Looks/>
    </header>
    <div class="instrument">
      <Mast/>
      <Telescope/>
    </div>
  </section>
}

view Looks() {
  <div class="looks" role="group" aria-label="Your looks">
    for height in game.notes.looks.sorted() {
      <button class="small" aria-label="Return to {height} m" aria-pressed={height == game.eye} on.click={game.move_eye(height)}>"{height} m"</button>
    }
    <span>"{game.notes.looks_left().with_noun("look", "looks")} left"</span>
  </div>
}

view Mast() {
  <div class="mast">
    <output>"{game.eye} m"</output>
    <input id="mast" type="range" aria-label="Eye height" aria-valuetext="{game.eye} m" min={lowest_eye} max={highest_eye} value={game.eye} on.input={game.move_eye(value)}/>
  </div>
}

view Telescope() {
  var extent = Extent {}

  task paint {
    restart on @extent, game.telescope, game.eye, game.sky

    pen = fresh_pen("telescope", @extent) else return
    picture = expose(game.telescope else return, F64(game.eye), game.sky, @extent)
    pen.draw_image(picture, 0, 0, @extent.width, @extent.height)
    paint_reticle(pen, @extent)
    while not Window.matches_media("(prefers-reduced-motion: reduce)") {
      now = await Window.next_frame()
      paint_shimmering(pen, picture, @extent, now / 1000.0)
      paint_reticle(pen, @extent)
    }
  }

  <figure class="eyepiece">
    <canvas id="telescope" role="img" aria-label="The view through the telescope" on.mount={ResizeObserver(_ => @extent = extent_of(element)).observe(element)}></canvas>
    if game.telescope is none { <LensCap/> }
    <figcaption>"Telescope"</figcaption>
  </figure>
}

view LensCap() {
  <div class="lens-cap">
    if game.notes.looks_left() > 0 {
      <p>"You haven't looked from this height."</p>
      <button class="primary" on.click={game.look(); Window.focus("mast")}>"Look from {game.eye} m"</button>
    } else {
      <p>"Your looks are spent, but you can return to any of them."</p>
    }
  </div>
}
