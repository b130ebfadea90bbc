// The field kit, which has the pole, and sliders for each layer of the model.
import ../game
import ../paint/profile { layer_letter }
import ../rules/air { Layer, level_in_meters }
import ../rules/fit { earns_tick, in_meters, tick_limit }
import ../rules/light { Distance, in_km }
import ../rules/puzzle { Puzzle }
import ../rules/round { Round }
import ../rules/survey { Survey }
import ../rules/verdict { checking_distance }
import ../rules/weather { Weather }
import ../workshop
import ./controls { DistanceSlider, LayerMove, Slider }

pub view Kit(round: Round) {
  <section class="panel kit" aria-label="Field kit" tabindex="-1">
    if round.survey.pole is some(distance) {
      <Misses puzzle={round.puzzle} survey={round.survey} distance={distance}/>
    } else {
      <PoleOrder round={round}/>
    }
    for i, layer in round.survey.model.layers key i {
      <LayerSliders
        index={i}
        layer={layer}
        on.move={game.move_layer(round, value.index, value.meters, value.degrees)}
      />
    }
    <p class="muted star-rule">
      "The star is judged from all heights, on a pole at {in_km(checking_distance)}."
    </p>
  </section>
}

pub view WorkshopKit() {
  <section class="panel kit" aria-label="Field kit">
    <header>
      <h3>"Weather"</h3>
      <div class="segmented" role="group" aria-label="Weather">
        for weather in Weather.all {
          <button
            class="small"
            aria-pressed={weather == workshop.design.weather()}
            on.click={workshop.redesign(workshop.design.with_weather(weather))}
          >
            {weather.title}
          </button>
        }
      </div>
    </header>
    for i, layer in workshop.design.air.layers key i {
      <LayerSliders
        index={i}
        layer={layer}
        on.move={workshop.move_layer(value.index, value.meters, value.degrees)}
      />
    }
    <header class="ruled">
      <h3>"Striped pole"</h3>
      <button class="small" on.click={workshop.send_or_fetch_pole()}>
        if workshop.bench.is_pole_out { "Take the pole in" } else { "Send the pole" }
      </button>
    </header>
    <DistanceSlider
      label="Pole at"
      distance={workshop.bench.pole_site}
      on.slide={workshop.move_pole(value)}
    />
  </section>
}

view PoleOrder(round: Round) {
  <header>
    <h3>"Striped pole"</h3>
    <button class="small" on.click={game.send_pole(round)}>"Send the pole"</button>
  </header>
  <p class="muted">
    "A known target, seen through the same air in all your looks. It can go out once."
  </p>
  <DistanceSlider
    label="Pole at"
    distance={round.trial.pole_site}
    on.slide={game.move_pole_site(round, value)}
  />
}

view Misses(puzzle: Puzzle, survey: Survey, distance: Distance) {
  <header>
    <h3>"Striped pole at {in_km(distance)}"</h3>
    <p class="muted tick-rule">"Up to {in_meters(tick_limit(distance))} earns a tick."</p>
  </header>
  <p class="muted">"Bend each ray onto the stripe of its own color. On average, yours miss by:"</p>
  <ul class="misses">
    for eye in survey.looks.sorted() {
      miss = survey.miss_from(puzzle, eye) else continue
      is_measured = survey.shows_stripes(puzzle, eye)
      has_tick = is_measured and earns_tick(miss, distance)
      <li class.good={has_tick}>
        <small>"from {eye} m "</small>
        <strong>
          if is_measured { {in_meters(miss)} } else { "no stripes" }
          if has_tick { " ✓" }
        </strong>
      </li>
    }
  </ul>
}

view LayerSliders(index: Int, layer: Layer, on.move: LayerMove) {
  letter = layer_letter(index)
  measure = if layer.kind == :ground { "Depth" } else { "Height" }

  <div class="layer">
    <b aria-hidden="true">{letter}</b>
    <label>
      <span>"Warmth " <span class="figure">{layer.warmth_text()}</span></span>
      <Slider
        label="Warmth of layer {letter}"
        reading={layer.warmth_text()}
        min={layer.kind.coolest}
        max={layer.kind.warmest}
        setting={layer.warmth}
        on.slide={on.move(LayerMove { index, meters: layer.meters(), degrees: F64(value) })}
      />
    </label>
    <label>
      <span>"{measure} " <span class="figure">{layer.level_text()}</span></span>
      <Slider
        label="{measure} of layer {letter}"
        reading={layer.level_text()}
        min={layer.kind.lowest}
        max={layer.kind.highest}
        setting={layer.level}
        on.slide={on.move(LayerMove {
          index,
          meters: level_in_meters(value),
          degrees: F64(layer.warmth),
        })}
      />
    </label>
  </div>
}
