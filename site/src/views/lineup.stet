// The lineup, from which the player picks what's there and says how far off it is.
import ../game
import ../mast
import ../rules/landmark { Landmark }
import ../rules/light { in_km }
import ../rules/likeness { difference }
import ../rules/round { Round }
import ./controls { DistanceSlider }

pub view Lineup(round: Round) {
  live tallest = round.puzzle.lineup.map(entry => entry.landmark.height).max() else 1

  <section class="panel naming" aria-labelledby="name-title">
    <header><h2 id="name-title">"Name what's there"</h2></header>
    <div class="lineup" role="group" aria-label="The lineup">
      for i, entry in round.puzzle.lineup key i {
        <button
          class="plain suspect"
          aria-label={entry.landmark.description()}
          aria-pressed={round.trial.pick == entry.landmark}
          on.click={game.choose(round, entry)}
        >
          <Portrait subject={entry.landmark} frame={@tallest}/>
          <span>{entry.landmark.footing.phrase}</span>
          <b>"{entry.landmark.height} m"</b>
          if round.survey.verdict?.truth == entry { <mark>"True"</mark> }
        </button>
      }
    </div>
    <DistanceSlider
      label="How far"
      distance={round.trial.distance}
      on.slide={game.move_guess(round, value)}
    />
    if round.survey.is_over() { <Likeness round={round}/> } else { <AnswerButton round={round}/> }
  </section>
}

view AnswerButton(round: Round) {
  <button
    class="primary answer"
    disabled={round.trial.guess() is none}
    on.click={
      game.answer(round)
      Window.focus("outcome")
    }
  >
    if round.trial.guess() is some(placed) {
      "Answer: {placed.landmark.footing.phrase}, {placed.landmark.height} m, "
      "at {in_km(placed.distance)}"
    } else {
      "Pick one, and say how far"
    }
  </button>
}

view Likeness(round: Round) {
  <p class="likeness">
    if round.trial.guess() is some(placed) {
      percent = 100 - difference(round.puzzle.air, mast.eye, round.puzzle.truth, placed)
      "From {mast.eye} m, this looks " <strong>"{percent}%"</strong> " like the truth."
    } else {
      "Pick a decoy to see what gives it away."
    }
  </p>
}

// Portraits share a frame, which is in meters, so that their sizes can be compared.
pub view Portrait(subject: Landmark, frame: Int) {
  <svg
    viewBox="{-F64(frame) / 2.0} {-frame} {frame} {frame}"
    preserveAspectRatio="xMidYMax"
    aria-hidden="true"
  >
    for i, shape in subject.shapes() key i {
      <polygon
        fill={shape.paint.color}
        points={shape.corners.map(((x, y)) => "{x},{-y}").join(" ")}
      />
    }
  </svg>
}
