// The title, and the way to the other mirages.
import ../place
import ../progress
import ../rules/weather { MirageNumber, Weather, weather_of }
import ./guide { Guide }

pub view Masthead() {
  var is_guide_open = false

  <header class="masthead">
    <hgroup>
      <h1>"Reading the Mirage"</h1>
      <p>"What is really out there, and how far off?"</p>
    </hgroup>
    <nav aria-label="Mirages">
      if place.current is :round(:mirage(number), _) {
        <Weathers current={number}/>
      } else {
        if place.current is :round(:challenge(_), _) { <span class="serial">"A challenge"</span> }
        <a href="?mirage={progress.journal.latest}">"Mirages"</a>
      }
      // A link here would undo the maker's work, and be a second step for Back.
      if place.current is :workshop {
        <span aria-current="page">"Workshop"</span>
      } else {
        <a href="?workshop">"Workshop"</a>
      }
      <span class="tally">"★ {progress.journal.stars()}"</span>
      <button class="small" on.click={@is_guide_open = true}>"How to play"</button>
    </nav>
  </header>
  if @is_guide_open { <Guide on.close={@is_guide_open = false}/> }
}

view Weathers(current: MirageNumber) {
  <span class="serial">"No. {current}"</span>
  for weather in Weather.all {
    is_own = weather == weather_of(current)
    number = if is_own { current } else { progress.journal.first_unanswered(weather) else continue }
    <a href="?mirage={number}" aria-current={if is_own { "page" }}>
      {weather.title}
    </a>
  }
}
