// The field guide, which explains the game and the optics.
import widgets/dialog
import ../rules/mirage_kind { MirageKind }
import ./marks { Mark }

table meaning(kind: MirageKind) -> Str {
  :out_of_sight => "None of the landmark shows, or only a hairline."
  :no_mirage    => "The landmark may be stretched or squeezed, but none of it is upside down."
  :inferior     => "There's one upside-down image, with nothing upright below it, like a reflection."
  :superior     => "There's one upside-down image, and it hangs above an upright one."
  :fata_morgana => "There are two or more upside-down images, stacked one above another."
}

pub view Guide(on.close) {
  <dialog.Dialog class="guide" aria-labelledby="guide-title" on.close={on.close()}>
    <h2 id="guide-title" tabindex="-1" autofocus>"How to read a mirage"</h2>
    <ol>
      <li>
        <strong>"Raise your eye. "</strong>
        "From 2 m, everything in the lineup looks much the same. You have three more looks, at any "
        "heights you like, and you can return to each for free. Spread them out."
      </li>
      <li>
        <strong>"Fit the air. "</strong>
        "Send out the striped pole, and each ray in the side view takes the color that you saw "
        "along it. Drag the lettered layers until every ray lands on its own stripe, in every look. "
        "Start with layer A, from 2 m. The nearer the pole, the smaller a miss must be for its "
        "tick. Ticks aren't a promise of the air's star, least of all from looks that are close "
        "together, so get the misses as low as you can."
      </li>
      <li>
        <strong>"Name what's there. "</strong>
        "Try the lineup at different distances, until one matches the telescope from every look. "
        "You answer once, for a star each for the landmark, the distance and the air."
      </li>
    </ol>
    <h3>"Light bends toward cooler air"</h3>
    <dl>
      <dt class="warm">"Hot sand"</dt>
      <dd>
        "is a mirror. The hotter it is, the longer the reflection. The deeper its layer, the more it hides."
      </dd>
      <dt class="warm">"A warm layer"</dt>
      <dd>"pushes light away. Seen from its own height, it squeezes whatever is behind it."</dd>
      <dt class="cool">"A cool layer"</dt>
      <dd>"traps light. From inside it, hills stretch into cliffs, often in a Fata Morgana."</dd>
    </dl>
    <h3>"Kinds of mirage"</h3>
    <p>
      "The telescope names what it shows, and the marks beside the mast give the kind that's seen "
      "from each height. Until you answer, only the heights that you've looked from are marked."
    </p>
    <dl class="key">
      for kind in MirageKind.all {
        <dt><Mark kind={kind}/>{kind.title}</dt>
        <dd>{meaning(kind)}</dd>
      }
    </dl>
    <h3>"Build your own"</h3>
    <p>
      <strong>"The workshop "</strong>
      "lets you choose the weather, shape each layer and stand any landmark out there. Looks are "
      "free, and the second eyepiece shows the same scene with no layers. The address holds all "
      "that you set, so you can keep it or share it. Any mirage that you've answered can be opened "
      "there."
    </p>
    <p>
      <strong>"A challenge "</strong>
      "is your scene as a puzzle, with a link to send to a friend. From 2 m the landmark has to be "
      "in sight with its footing hidden, and there have to be fair decoys. If not, you're offered "
      "the nearest height that would do. A challenge is played like any mirage, but its forecast "
      "gives only the number of layers, and its stars don't count toward your total."
    </p>
    <button class="primary" on.click={on.close()}>"Back to the desert"</button>
  </dialog.Dialog>
}
