// The telescope, the mast that raises and lowers it, and the prediction to compare it with.
import ../game
import ../paint/eyepiece {
  outlines_of, paint_outlines, paint_shimmering, paint_still, uncover_pole,
}
import ../paint/plate { Style, expose }
import ../paint/surface { Extent, fresh_pen }
import ../rules/light { highest_eye, lowest_eye }
import ../rules/scene { Scene }
import ../workshop
import ./controls { FittedCanvas }
import ./marks { Marks }

var is_tracing = true

pub view Viewer() {
  live is_first_sight = game.survey.looks == [game.eye] and not game.survey.is_over()

  <section class="panel viewer" aria-labelledby="look-title">
    <header>
      <h2 id="look-title">"Raise your eye"</h2>
      if game.survey.is_over() { <Ride>"Looks are free now"</Ride> } else { <Looks/> }
    </header>
    <div class="instrument">
      <Mast/>
      <Telescope>
        if game.telescope is none { <LensCap/> } else if @is_tracing { <Tracing/> }
        if @is_first_sight { <p class="nudge">"◂ Drag up to climb the mast"</p> }
      </Telescope>
      // The telescope has the whole width until there's something to compare it with.
      if game.guess is not none or game.survey.pole is not none { <Prediction/> }
    </div>
  </section>
}

pub view WorkshopViewer() {
  <section class="panel viewer" aria-labelledby="look-title">
    <header>
      <h2 id="look-title">"Raise your eye"</h2>
      <Ride>"Looks are free"</Ride>
    </header>
    <div class="instrument">
      <Mast/>
      <Telescope/>
      <SecondEyepiece
        label="The same scene with no layers"
        scene={workshop.bench.scene_without_layers()}
        style={:companion(game.weather)}
      >
        <figcaption>"With no layers"</figcaption>
      </SecondEyepiece>
    </div>
  </section>
}

view Looks() {
  <div class="looks" role="group" aria-label="Your looks">
    for height in game.survey.looks.sorted() {
      <button
        class="small"
        aria-label="Return to {height} m"
        aria-pressed={height == game.eye}
        on.click={game.move_eye(height)}
      >
        "{height} m"
      </button>
    }
    <span>"{game.survey.looks_left().with_noun("look", "looks")} left"</span>
  </div>
}

view Ride(children: view()) {
  <div class="looks">
    <button
      class="small"
      on.click={if game.is_riding { game.move_eye(game.eye) } else { game.start_ride() }}
    >
      if game.is_riding { "Stop here" } else { "Ride the mast" }
    </button>
    <span>children()</span>
  </div>
}

view Mast() {
  <div class="mast">
    <output>"{game.eye} m"</output>
    <input
      id="mast"
      type="range"
      aria-label="Eye height"
      aria-valuetext="{game.eye} m"
      min={lowest_eye}
      max={highest_eye}
      value={game.eye}
      on.input={game.move_eye(value)}
    />
    <Marks/>
  </div>
}

// A ride traces every row again for each frame, so it does without a sharp screen's extra rows.
fn affordable(extent: Extent, is_riding: Bool) -> Extent {
  if is_riding { Extent { ..extent, density: 1.0 } } else { extent }
}

view Telescope(children: view()) {
  var measured = Extent {}
  live extent = affordable(@measured, game.is_riding)

  task paint {
    restart on @extent, game.telescope, game.eye_height, game.weather

    pen = fresh_pen("telescope", @extent) else return
    picture =
      expose(game.telescope else return, game.eye_height, :photograph(game.weather), @extent)
    paint_still(pen, picture, @extent)
    while not Window.matches_media("(prefers-reduced-motion: reduce)") {
      now = await Window.next_frame()
      paint_shimmering(pen, picture, @extent, now / 1000.0)
    }
  }

  <figure class="eyepiece real">
    <FittedCanvas
      id="telescope"
      aria-label="The view through the telescope"
      extent={edit @measured}
    />
    children()
    if game.mirage_kind is some(kind) { <p class="kind">{kind.title}</p> }
    <figcaption>"Telescope"</figcaption>
  </figure>
}

// The predicted landmark's outline, laid over the real one.
view Tracing() {
  var measured = Extent {}
  live extent = affordable(@measured, game.is_riding)

  task paint {
    restart on @extent, game.prediction, game.eye_height

    pen = fresh_pen("tracing", @extent) else return
    paint_outlines(pen, outlines_of(game.prediction, game.eye_height, @extent))
    if game.prediction.pole is not none { uncover_pole(pen, @extent) }
  }

  <FittedCanvas id="tracing" aria-label="The outline of your prediction" extent={edit @measured}/>
}

view SecondEyepiece(label: Str, scene: Scene, style: Style, children: view()) {
  var measured = Extent {}
  live extent = affordable(@measured, game.is_riding)

  task paint {
    restart on @extent, scene, style, game.eye_height

    pen = fresh_pen("prediction", @extent) else return
    paint_still(pen, expose(scene, game.eye_height, style, @extent), @extent)
  }

  <figure class="eyepiece predicted">
    <FittedCanvas id="prediction" aria-label={label} extent={edit @measured}/>
    children()
  </figure>
}

view Prediction() {
  <SecondEyepiece label="The view that your model predicts" scene={game.prediction} style={:sketch}>
    if game.guess is none {
      <p class="prompt">"Pick one from the lineup to see how it would look through your air."</p>
    } else {
      <label class="trace">
        <input type="checkbox" checked={edit @is_tracing}/>"Trace on telescope"
      </label>
    }
    <figcaption>
      if game.survey.is_over() { "Through the true air" } else { "Through your air" }
    </figcaption>
  </SecondEyepiece>
}

view LensCap() {
  <div class="lens-cap">
    if game.survey.looks_left() > 0 {
      <p>"You haven't looked from this height."</p>
      <button
        class="primary"
        on.click={
          game.look()
          Window.focus("mast")
        }
      >
        "Look from {game.eye} m"
      </button>
    } else {
      <p>"Your looks are spent, but you can return to any of them."</p>
    }
  </div>
}
