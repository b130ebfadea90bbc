// The workshop's landmark, which takes the lineup's place.
import ../rules/design { shortest, tallest }
import ../rules/footings { Footing }
import ../rules/towers { Tower }
import ../workshop
import ./controls { DistanceSlider, SliderRow }
import ./lineup { Portrait }
import ./sharing { Sharing }

pub view Builder() {
  var is_sharing = false
  design = workshop.design
  landmark = design.truth.landmark

  <section class="panel naming" aria-labelledby="build-title">
    <header><h2 id="build-title">"Build what's there"</h2></header>
    <div class="model"><Portrait subject={landmark} frame={tallest}/></div>
    <div class="parts">
      <select
        aria-label="Tower"
        value={landmark.tower}
        on.change={workshop.redesign(workshop.design.with_tower(value))}
      >
        for tower in Tower.all { <option value={tower.name}>{tower.title}</option> }
      </select>
      <select
        aria-label="Footing"
        value={landmark.footing}
        on.change={workshop.redesign(workshop.design.with_footing(value))}
      >
        for footing in Footing.all { <option value={footing.name}>{footing.phrase}</option> }
      </select>
    </div>
    <SliderRow
      label="How tall"
      reading="{landmark.height} m"
      min={shortest}
      max={tallest}
      setting={landmark.height}
      on.slide={workshop.redesign(workshop.design.with_height(value))}
    />
    <DistanceSlider
      label="How far"
      distance={design.truth.distance}
      on.slide={workshop.redesign(workshop.design.with_distance(value))}
    />
    <button class="primary" on.click={@is_sharing = true}>"Set as a challenge"</button>
  </section>
  if @is_sharing { <Sharing on.close={@is_sharing = false}/> }
}
