// The title, and the way to the other mirages.
import ../game
import ../rules/weather { MirageNumber, Weather }
import ../workshop
import ./guide { Guide }

pub view Masthead() {
  var is_guide_open = false

  <header class="masthead">
    <hgroup>
      <h1>"Reading the Mirage"</h1>
      <p>"What is really out there, and how far off?"</p>
    </hgroup>
    <nav aria-label="Mirages">
      if game.place is :mirage(number) {
        <Weathers current={number}/>
      } else {
        if game.place is :challenge(_) { <span class="serial">"A challenge"</span> }
        <a href="?mirage={game.journal.latest}">"Mirages"</a>
      }
      // A link here would undo the maker's work, and be a second step for Back.
      if workshop.is_open {
        <span aria-current="page">"Workshop"</span>
      } else {
        <a href="?workshop">"Workshop"</a>
      }
      <span class="tally">"★ {game.journal.stars()}"</span>
      <button class="small" on.click={@is_guide_open = true}>"How to play"</button>
    </nav>
  </header>
  if @is_guide_open { <Guide on.close={@is_guide_open = false}/> }
}

view Weathers(current: MirageNumber) {
  <span class="serial">"No. {current}"</span>
  for weather in Weather.all {
    number = if weather == game.weather {
      current
    } else {
      game.journal.first_unanswered(weather) else continue
    }
    <a href="?mirage={number}" aria-current={if weather == game.weather { "page" }}>
      {weather.title}
    </a>
  }
}
