// A drawing of a kind of plot. A larger one has more plants, and the sky shows how sunny it is.
import ../../share/kinds { Kind, PlotSize }

table plant_count(size: PlotSize) -> u8 {
  :small  => 1
  :medium => 2
  :large  => 3
}

pub view PlotPicture(kind: Kind) {
  plants = Int(plant_count(kind.size))
  width = 14 + 22 * plants
  left = 48 - width / 2

  <svg class="plot-picture" viewBox="0 0 96 80" role="img" aria-label={kind.label()}>
    <rect class="sky-{kind.sun.name}" width="96" height="80"/>
    if kind.sun is not :shade { <circle class="sun" cx="73" cy="18" r="10"/> }
    if kind.sun is not :full {
      <path class="cloud" d="M53 29a6 6 0 0 1 1-12a9 9 0 0 1 17 1a5.5 5.5 0 0 1 1 11z"/>
    }
    <rect class="grass" y="64" width="96" height="16"/>
    soil_top = if kind.beds is :raised { 53 } else { 63 }
    for i in 0..plants { <Plant x={left + 18 + 22 * i} y={soil_top + 2}/> }
    <rect class="soil" x={left + 2} y={soil_top} width={width - 4} height="9" rx="4"/>
    if kind.beds is :raised {
      <rect class="plank" x={left} y="56" width={width} height="8" rx="1"/>
      <rect class="plank" x={left} y="64" width={width} height="8" rx="1"/>
    }
  </svg>
}

view Plant(x: Int, y: Int) {
  <path
    class="plant"
    transform="translate({x} {y})"
    d="M0 0v-12c0-6 4-8 9-8c0 6-4 8-9 8m0 4c0-5-4-7-8-7c0 5 3 7 8 7"
  />
}
