// A department's last fills as bars, beside a new order and the limit that it's held above.
import locale
import ../../share/units { Packing, Unit }
import ../../share/usual { Basis, fills_compared, times_allowed }
import ./amounts

// The number of pieces at the chart's right edge. An order that's far larger runs off it, since
// the earlier bars would otherwise be too thin to see.
fn scale_for(basis: Basis, ordered: Int?) -> Int {
  largest_fill = basis.recent.fills.map(fill => Int(fill.pieces)).max() else 0
  needed = max(largest_fill, (basis.limit() else 0) * 5 / 4)
  if needed == 0 { return ordered else 1 }
  (ordered else 0).clamp(needed, 3 * needed)
}

pub view FillsChart(basis: Basis, packing: Packing, ordered: Int?, is_held: Bool = false) {
  live scale = scale_for(basis, ordered)
  live limit_at = basis.limit().map(limit => percent(limit, @scale))

  <figure class="fills">
    <ol aria-label="Pieces in each order">
      for fill in basis.recent.fills {
        <Bar label={day_of(fill.at)} pieces={fill.pieces} scale={@scale} limit_at={@limit_at}/>
      }
      if ordered is some(pieces) {
        <Bar
          label="This order"
          pieces={pieces}
          scale={@scale}
          limit_at={@limit_at}
          class={if basis.limit() is some(limit) and pieces > limit { "this over" } else { "this" }}
        />
      }
    </ol>
    <figcaption>
      if basis.limit() is some(limit) {
        <span class="limit-key"></span>
        "Held above {Unit.piece.counted(limit)}, which is {times_allowed} times "
        if amounts.goes_by(packing, basis) is some(sources) {
          "the usual amount. That goes by {sources}."
        } else {
          "the median of the last {fills_compared}."
        }
      } else if is_held {
        "This order stays held, though there's no limit for new ones until {fills_compared} have been filled."
      } else {
        "Holds begin after {fills_compared} filled orders. This has had {basis.recent.fills.size}."
      }
    </figcaption>
  </figure>
}

view Bar(label: Str, pieces: Int, scale: Int, limit_at: F64?, ...li) {
  <li ...>
    <span class="when">{label}</span>
    <span class="track">
      <span
        class="bar"
        class.runs-off={pieces > scale}
        style.width="{percent(min(pieces, scale), scale)}%"
      ></span>
      if limit_at is some(at) { <span class="limit" style.left="{at}%"></span> }
    </span>
    <span class="number">{pieces.with_commas()}</span>
  </li>
}

fn percent(part: Int, whole: Int) -> F64 { (1_000.0 * F64(part) / F64(whole)).round() / 10.0 }

fn day_of(at: Moment) -> Text { locale.local_date(at).map(day => locale.date(day)) else "" }
