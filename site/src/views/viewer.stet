// The telescope, the mast that raises and lowers it, and a second eyepiece to compare it with.
import ../game
import ../paint/plate { Background, Shot }
import ../paint/pole_strip { pole_room }
import ../rules/light { highest_eye, lowest_eye }
import ../rules/scene { Scene }
import ../workshop
import ./eyepiece_canvas { Content, EyepieceCanvas }
import ./marks { Marks }

var is_tracing = true

pub view Viewer() {
  live is_first_sight = game.survey.looks == [game.eye] and not game.survey.is_over()

  <section class="panel viewer" aria-labelledby="look-title">
    <header>
      <h2 id="look-title">"Raise your eye"</h2>
      if game.survey.is_over() { <Ride>"Looks are free now"</Ride> } else { <Looks/> }
    </header>
    <Instrument>
      <Telescope>
        if game.telescope is none { <LensCap/> } else if @is_tracing { <Tracing/> }
        if @is_first_sight { <p class="nudge">"◂ Drag up to climb the mast"</p> }
      </Telescope>
      // The telescope has the whole width until there's something to compare it with.
      if game.guess is not none or game.survey.pole is not none { <Prediction/> }
    </Instrument>
  </section>
}

pub view WorkshopViewer() {
  <section class="panel viewer" aria-labelledby="look-title">
    <header>
      <h2 id="look-title">"Raise your eye"</h2>
      <Ride>"Looks are free"</Ride>
    </header>
    <Instrument>
      <Telescope/>
      <SecondEyepiece
        id="no-layers"
        label="The same scene with no layers"
        scene={workshop.bench.scene_without_layers()}
        background={:scenery(game.weather)}
      >
        <figcaption>"With no layers"</figcaption>
      </SecondEyepiece>
    </Instrument>
  </section>
}

view Looks() {
  <div class="looks" role="group" aria-label="Your looks">
    for height in game.survey.looks.sorted() {
      <button
        class="small"
        aria-label="Return to {height} m"
        aria-pressed={height == game.eye}
        on.click={game.move_eye(height)}
      >
        "{height} m"
      </button>
    }
    <span>"{game.survey.looks_left().with_noun("look", "looks")} left"</span>
  </div>
}

view Ride(children: view()) {
  <div class="looks">
    <button
      class="small"
      on.click={if game.is_riding { game.move_eye(game.eye) } else { game.start_ride() }}
    >
      if game.is_riding { "Stop here" } else { "Ride the mast" }
    </button>
    <span>children()</span>
  </div>
}

// The mast, with the eyepieces beside it.
view Instrument(children: view()) {
  <div class="instrument" style.--pole-room="{pole_room}px">
    <Mast/>
    children()
  </div>
}

view Mast() {
  <div class="mast">
    <output>"{game.eye} m"</output>
    <input
      id="mast"
      type="range"
      aria-label="Eye height"
      aria-valuetext="{game.eye} m"
      min={lowest_eye}
      max={highest_eye}
      value={game.eye}
      on.input={game.move_eye(value)}
    />
    <Marks/>
  </div>
}

// Its pole is on the right, and the second eyepiece's is on the left, so they meet at the seam.
view Telescope(children: view()) {
  content: Content = match game.telescope {
    some(scene) =>
      :shimmering(Shot { scene, background: :scenery(game.weather), pole_side: :right })
    none => :blank
  }

  <figure class="eyepiece real">
    <EyepieceCanvas id="telescope" label="The view through the telescope" content={content}/>
    children()
    if game.mirage_kind is some(kind) { <p class="kind">{kind.title}</p> }
    <figcaption>"Telescope"</figcaption>
  </figure>
}

view SecondEyepiece(
  id: Literal,
  label: Str,
  scene: Scene,
  background: Background,
  children: view(),
) {
  shot = Shot { scene, background, pole_side: :left }

  <figure class="eyepiece second">
    <EyepieceCanvas id={id} label={label} content={:still(shot)}/>
    children()
  </figure>
}

view Tracing() {
  <EyepieceCanvas
    id="tracing"
    label="The outline of your prediction"
    content={:tracing(game.prediction)}
  />
}

view Prediction() {
  <SecondEyepiece
    id="prediction"
    label="The view that your model predicts"
    scene={game.prediction}
    background={:paper}
  >
    if game.guess is none {
      <p class="prompt">"Pick one from the lineup to see how it would look through your air."</p>
    } else {
      <label class="trace">
        <input type="checkbox" checked={edit @is_tracing}/>"Trace on telescope"
      </label>
    }
    <figcaption>
      if game.survey.is_over() { "Through the true air" } else { "Through your air" }
    </figcaption>
  </SecondEyepiece>
}

view LensCap() {
  <div class="lens-cap">
    if game.survey.looks_left() > 0 {
      <p>"You haven't looked from this height."</p>
      <button
        class="primary"
        on.click={
          game.look()
          Window.focus("mast")
        }
      >
        "Look from {game.eye} m"
      </button>
    } else {
      <p>"Your looks are spent, but you can return to any of them."</p>
    }
  </div>
}
