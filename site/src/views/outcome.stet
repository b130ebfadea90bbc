// The verdict, which takes the field kit's place once the answer is in.
import ../paint/profile { layer_letter }
import ../progress
import ../rules/bench { Bench }
import ../rules/design { Design }
import ../rules/fit { good_miss, in_meters }
import ../rules/light { in_km }
import ../rules/round { Round }
import ../rules/verdict { Verdict, checking_distance }

table headline(stars: Int) -> Str {
  3    => "Read like a book"
  2    => "Nearly seen through"
  1    => "A glimpse of the truth"
  else => "The desert wins this one"
}

pub view Outcome(round: Round, verdict: Verdict) {
  <section id="outcome" class="panel outcome" aria-label="The verdict" tabindex="-1">
    <header>
      <h3>{headline(verdict.stars())}</h3>
      if round.name is :mirage(current) and progress.journal.next_after(current) is some(number) {
        <a class="button primary small" href="?mirage={number}">"Next mirage"</a>
      }
    </header>
    <ul class="stars">
      <Star is_earned={verdict.names_landmark()} fact={verdict.truth.landmark.description()}>
        if verdict.names_landmark() {
          "You named it."
        } else {
          "You said {verdict.guess.landmark.footing.phrase}, {verdict.guess.landmark.height} m tall."
        }
      </Star>
      <Star is_earned={verdict.names_distance()} fact="{in_km(verdict.truth.distance)} away">
        "You said {in_km(verdict.guess.distance)}."
      </Star>
      <Star is_earned={verdict.fits_air()} fact="Your air misses by {in_meters(verdict.air_miss)}">
        "That's over all eye heights, at {in_km(checking_distance)}. "
        "Up to {in_meters(good_miss)} earns the star."
      </Star>
    </ul>
    <ul class="true-air" aria-label="The true air">
      for i, layer in round.puzzle.air.layers key i {
        place = if layer.kind == :ground { "deep" } else { "up" }
        <li>
          "Layer {layer_letter(i)} was {layer.warmth_text()} and {layer.level_text()} {place}."
        </li>
      }
    </ul>
    if Design.checked(round.puzzle.air, round.puzzle.truth) is some(design) {
      <a class="button small" href={Bench { design }.address()}>"Open in the workshop"</a>
    }
  </section>
}

view Star(is_earned: Bool, fact: Str, children: view()) {
  <li class.earned={is_earned}>
    <span class="star" role="img" aria-label={if is_earned { "Star earned" } else { "No star" }}>
      if is_earned { "★" } else { "☆" }
    </span>
    <div><strong>{fact}</strong> " " <small>children()</small></div>
  </li>
}
