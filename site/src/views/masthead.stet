// The title, and the way to the other mirages.
import ../game
import ../rules/weather { Weather }

pub view Masthead() {
  <header class="masthead">
    <hgroup>
      <h1>"Reading the Mirage"</h1>
      <p>"What is really out there, and how far off?"</p>
    </hgroup>
    <nav aria-label="Mirages">
      <span class="serial">"No. {game.number}"</span>
      for sky in Weather.all {
        number = if sky == game.sky {
          game.number
        } else {
          game.book.first_unanswered(sky) else continue
        }
        <a href="?mirage={number}" aria-current={if sky == game.sky { "page" }}>
          {sky.title}
        </a>
      }
      <span class="tally">"★ {game.book.stars()}"</span>
    </nav>
  </header>
}
