// A column for each closed round, which shows the tons that were asked for and how many of those
// were secured. It's a list of plain text too, so a screen reader gets the same figures.
import ../../share/units { Price }
import ./show { money, tons }

// `secured` is none where it isn't known.
pub data Column { price: Price, asked: Int, secured: Int? }

// `supply` is drawn as a line across the columns.
pub view RoundsChart(title: Str, columns: List<Column>, supply: Int? = none) {
  live tallest = max(columns.map(it => it.asked).max() else 0, supply else 1)

  <figure class="card">
    <figcaption>
      <h2>{title}</h2>
      <span class="key asked">"Asked for"</span>
      if columns.any(it => it.secured is not none) {
        <span class="key secured">"Secured so far"</span>
      }
      if supply is some(all) { <span class="key supply">"Supply, {tons(all)}"</span> }
    </figcaption>
    // The newest round is the one that matters, so a long auction scrolls to its end.
    <div class="scroller" tabindex="0" role="group" aria-label={title}>
      <ol>
        for i, column in columns key i {
          <li>
            <div class="plot">
              <div class="bar asked" style.height="{percent(column.asked, @tallest)}%">
                <span class="amount">{tons(column.asked)}</span>
              </div>
              if column.secured is some(secured) {
                <div class="bar secured" style.height="{percent(secured, @tallest)}%">
                  <span class="sr-only">", with {tons(secured)} secured, at "</span>
                </div>
              }
              if supply is some(all) {
                <div class="line" style.height="{percent(all, @tallest)}%"></div>
              }
            </div>
            <strong>{money(column.price)}</strong>
            <small>"Round {i + 1}"</small>
          </li>
        }
      </ol>
    </div>
  </figure>
}

fn percent(part: Int, whole: Int) -> F64 { F64(part * 1_000 / whole) / 10.0 }
