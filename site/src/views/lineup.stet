// The lineup, from which the player picks what's there and says how far off it is.
import ../game
import ../rules/landmark { Landmark }
import ../rules/light { in_km }
import ../rules/likeness { difference }
import ./controls { DistanceSlider }

pub view Lineup() {
  live tallest = game.puzzle.lineup.map(entry => entry.landmark.height).max() else 1

  <section class="panel naming" aria-labelledby="name-title">
    <header><h2 id="name-title">"Name what's there"</h2></header>
    <div class="lineup" role="group" aria-label="The lineup">
      for i, entry in game.puzzle.lineup key i {
        <button
          class="plain suspect"
          aria-label={entry.landmark.description()}
          aria-pressed={game.trial.pick == entry.landmark}
          on.click={game.choose(entry)}
        >
          <Portrait subject={entry.landmark} frame={@tallest}/>
          <span>{entry.landmark.footing.phrase}</span>
          <b>"{entry.landmark.height} m"</b>
          if game.survey.verdict?.truth == entry { <mark>"True"</mark> }
        </button>
      }
    </div>
    <DistanceSlider
      label="How far"
      distance={game.trial.distance}
      on.slide={game.move_guess(value)}
    />
    if game.survey.is_over() { <Likeness/> } else { <AnswerButton/> }
  </section>
}

view AnswerButton() {
  <button
    class="primary answer"
    disabled={game.guess is none}
    on.click={
      game.answer()
      Window.focus("outcome")
    }
  >
    if game.guess is some(placed) {
      "Answer: {placed.landmark.footing.phrase}, {placed.landmark.height} m, "
      "at {in_km(placed.distance)}"
    } else {
      "Pick one, and say how far"
    }
  </button>
}

view Likeness() {
  <p class="likeness">
    if game.guess is some(placed) {
      percent = 100 - difference(game.puzzle.air, game.eye, game.puzzle.truth, placed)
      "From {game.eye} m, this looks " <strong>"{percent}%"</strong> " like the truth."
    } else {
      "Pick a decoy to see what gives it away."
    }
  </p>
}

// Portraits share a frame, which is in meters, so that their sizes can be compared.
pub view Portrait(subject: Landmark, frame: Int) {
  <svg
    viewBox="{-F64(frame) / 2.0} {-frame} {frame} {frame}"
    preserveAspectRatio="xMidYMax"
    aria-hidden="true"
  >
    for i, shape in subject.shapes() key i {
      <polygon
        fill={shape.paint.color}
        points={shape.corners.map(((x, y)) => "{x},{-y}").join(" ")}
      />
    }
  </svg>
}
