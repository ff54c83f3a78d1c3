// A place's closures or a guest's absences, in their lane.
import ../reasons { bar_label, bar_text }
import ../rules/bar { Bar }
import ../selection
import ./board { grid_line }

data Band { key from: Int, to: Int, bars: List<Bar> }

// Bars may overlap, so the day is cut wherever one begins or ends, and each band names all of its.
fn bands(bars: [Bar]) -> List<Band> {
  edges = bars.flat_map(it => [it.minutes().0, it.minutes().1]).sorted()
  var found = List<Band>()
  for i in 1..edges.size {
    (from, to) = (edges[i - 1], edges[i])
    covering = bars.filter(it => it.minutes().0 <= from < it.minutes().1)
    if from < to and not covering.is_empty() { found.push(Band { from, to, bars: covering }) }
  }

  found
}

pub view BarredHours(bars: List<Bar>) {
  for band in bands(bars.filter(it => it.is_on(selection.day))) {
    detail = band.bars.map(it => bar_text(it)).join(" ")
    <div
      class="barred"
      role="note"
      aria-label={detail}
      data-tip={detail}
      style.grid-row="{grid_line(band.from)} / {grid_line(band.to)}"
    >
      <span>{band.bars.map(it => bar_label(it)).join(", ")}</span>
    </div>
  }
}
