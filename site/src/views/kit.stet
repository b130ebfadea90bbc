// The field kit, which has sliders for each layer of the model.
import ../game
import ../paint/profile { layer_letter }
import ../rules/air { Layer }

pub view Kit() {
  <section class="panel kit" aria-label="Field kit">
    for i, layer in game.notes.model.layers key i { <LayerSliders index={i} layer={layer}/> }
  </section>
}

view LayerSliders(index: Int, layer: Layer) {
  letter = layer_letter(index)
  measure = if layer.kind == :ground { "Depth" } else { "Height" }
  <div class="layer">
    <b aria-hidden="true">{letter}</b>
    <label>
      <span>"Warmth " <span class="figure">{layer.warmth_text()}</span></span>
      <input type="range" aria-label="Warmth of layer {letter}" aria-valuetext={layer.warmth_text()} min={layer.kind.coolest} max={layer.kind.warmest} value={layer.warmth} on.input={game.move_layer(index, layer.meters(), F64(value))}/>
    </label>
    <label>
      <span>"{measure} " <span class="figure">{layer.level_text()}</span></span>
      <input type="range" aria-label="{measure} of layer {letter}" aria-valuetext={layer.level_text()} min={layer.kind.lowest} max={layer.kind.highest} value={layer.level} on.input={game.move_layer(index, F64(value) / 2.0, F64(layer.warmth))}/>
    </label>
  </div>
}
