// The lineup, from which the player picks what's there and says how far off it is.
import ../game
import ../rules/landmark { Landmark }
import ./controls { DistanceSlider }

pub view Lineup() {
  live tallest = game.mirage.lineup.map(entry => entry.landmark.height).max() else 1

  <section class="panel naming" aria-labelledby="name-title">
    <header><h2 id="name-title">"Name what's there"</h2></header>
    <div class="lineup" role="group" aria-label="The lineup">
      for i, entry in game.mirage.lineup key i {
        <button
          class="plain suspect"
          aria-label={entry.landmark.description()}
          aria-pressed={game.choice == i}
          on.click={game.choose(i)}
        >
          <Portrait subject={entry.landmark} frame={@tallest}/>
          <span>{entry.landmark.footing.phrase}</span>
          <b>"{entry.landmark.height} m"</b>
        </button>
      }
    </div>
    <DistanceSlider label="How far" distance={game.distance} on.slide={game.move_guess(value)}/>
  </section>
}

// Portraits share a frame, which is in meters, so that their sizes can be compared.
view Portrait(subject: Landmark, frame: Int) {
  <svg
    viewBox="{-F64(frame) / 2.0} {-frame} {frame} {frame}"
    preserveAspectRatio="xMidYMax"
    aria-hidden="true"
  >
    for i, shape in subject.shapes() key i {
      <polygon
        fill={shape.paint.color}
        points={shape.corners.map(((x, y)) => "{x},{-y}").join(" ")}
      />
    }
  </svg>
}
