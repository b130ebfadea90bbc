// The telescope, the mast that raises and lowers it, and a second eyepiece to compare it with.
import ../game
import ../mast
import ../paint/plate { Background, Shot }
import ../paint/pole_strip { pole_room }
import ../rules/light { highest_eye, lowest_eye }
import ../rules/round { Round }
import ../rules/scene { Scene }
import ../rules/weather { Weather }
import ../telescope
import ../workshop
import ./eyepiece_canvas { Content, EyepieceCanvas }
import ./marks { Marks }

var is_tracing = true

pub view Viewer(round: Round) {
  live is_first_sight = round.survey.looks == [mast.eye] and not round.survey.is_over()

  <section class="panel viewer" aria-labelledby="look-title">
    <header>
      <h2 id="look-title">"Raise your eye"</h2>
      if round.survey.is_over() {
        <Ride>"Looks are free now"</Ride>
      } else {
        <Looks round={round}/>
      }
    </header>
    <Instrument>
      <Telescope weather={round.weather()}>
        if telescope.shown is none {
          <LensCap round={round}/>
        } else if @is_tracing {
          <Tracing round={round}/>
        }
        if @is_first_sight { <p class="nudge">"◂ Drag up to climb the mast"</p> }
      </Telescope>
      // The telescope has the whole width until there's something to compare it with.
      if round.trial.guess() is not none or round.survey.pole is not none {
        <Prediction round={round}/>
      }
    </Instrument>
  </section>
}

pub view WorkshopViewer() {
  <section class="panel viewer" aria-labelledby="look-title">
    <header>
      <h2 id="look-title">"Raise your eye"</h2>
      <Ride>"Looks are free"</Ride>
    </header>
    <Instrument>
      <Telescope weather={workshop.design.weather()}/>
      <SecondEyepiece
        id="no-layers"
        label="The same scene with no layers"
        scene={workshop.bench.scene_without_layers()}
        background={:scenery(workshop.design.weather())}
      >
        <figcaption>"With no layers"</figcaption>
      </SecondEyepiece>
    </Instrument>
  </section>
}

view Looks(round: Round) {
  <div class="looks" role="group" aria-label="Your looks">
    for height in round.survey.looks.sorted() {
      <button
        class="small"
        aria-label="Return to {height} m"
        aria-pressed={height == mast.eye}
        on.click={mast.move_eye(height)}
      >
        "{height} m"
      </button>
    }
    <span>"{round.survey.looks_left().with_noun("look", "looks")} left"</span>
  </div>
}

view Ride(children: view()) {
  <div class="looks">
    <button
      class="small"
      on.click={if mast.is_riding { mast.move_eye(mast.eye) } else { mast.start_ride() }}
    >
      if mast.is_riding { "Stop here" } else { "Ride the mast" }
    </button>
    <span>children()</span>
  </div>
}

// The mast, with the eyepieces beside it.
view Instrument(children: view()) {
  <div class="instrument" style.--pole-room="{pole_room}px">
    <Mast/>
    children()
  </div>
}

view Mast() {
  <div class="mast">
    <output>"{mast.eye} m"</output>
    <input
      id="mast"
      type="range"
      aria-label="Eye height"
      aria-valuetext="{mast.eye} m"
      min={lowest_eye}
      max={highest_eye}
      value={mast.eye}
      on.input={mast.move_eye(value)}
    />
    <Marks/>
  </div>
}

// Its pole is on the right, and the second eyepiece's is on the left, so they meet at the seam.
view Telescope(weather: Weather, children: view()) {
  content: Content = match telescope.shown {
    some(scene) => :shimmering(Shot { scene, background: :scenery(weather), pole_side: :right })
    none => :blank
  }

  <figure class="eyepiece real">
    <EyepieceCanvas id="telescope" label="The view through the telescope" content={content}/>
    children()
    if telescope.kind_shown is some(kind) { <p class="kind">{kind.title}</p> }
    <figcaption>"Telescope"</figcaption>
  </figure>
}

view SecondEyepiece(
  id: Literal,
  label: Str,
  scene: Scene,
  background: Background,
  children: view(),
) {
  shot = Shot { scene, background, pole_side: :left }

  <figure class="eyepiece second">
    <EyepieceCanvas id={id} label={label} content={:still(shot)}/>
    children()
  </figure>
}

view Tracing(round: Round) {
  <EyepieceCanvas
    id="tracing"
    label="The outline of your prediction"
    content={:tracing(round.prediction())}
  />
}

view Prediction(round: Round) {
  <SecondEyepiece
    id="prediction"
    label="The view that your model predicts"
    scene={round.prediction()}
    background={:paper}
  >
    if round.trial.guess() is none {
      <p class="prompt">"Pick one from the lineup to see how it would look through your air."</p>
    } else {
      <label class="trace">
        <input type="checkbox" checked={edit @is_tracing}/>"Trace on telescope"
      </label>
    }
    <figcaption>
      if round.survey.is_over() { "Through the true air" } else { "Through your air" }
    </figcaption>
  </SecondEyepiece>
}

view LensCap(round: Round) {
  <div class="lens-cap">
    if round.survey.looks_left() > 0 {
      <p>"You haven't looked from this height."</p>
      <button
        class="primary"
        on.click={
          game.look(round, mast.eye)
          Window.focus("mast")
        }
      >
        "Look from {mast.eye} m"
      </button>
    } else {
      <p>"Your looks are spent, but you can return to any of them."</p>
    }
  </div>
}
