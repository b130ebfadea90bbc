// Controls that more than one panel uses.
import browser
import ../paint/surface { Extent, extent_of }
import ../rules/light { Distance, farthest, in_km, nearest }

pub view DistanceSlider(label: Str, distance: Distance, on.slide: Distance) {
  <label class="slider">
    <span>{label}</span>
    <input type="range" aria-label={label} aria-valuetext={in_km(distance)} min={nearest} max={farthest} value={distance} on.input={on.slide(value)}/>
    <span class="figure">{in_km(distance)}</span>
  </label>
}

// A canvas that fills its parent, and keeps `extent` up to date.
pub view FittedCanvas(edit extent: Extent, ...canvas) {
  <canvas role="img" on.mount={ResizeObserver(_ => @extent = extent_of(element)).observe(element)} ...></canvas>
}
