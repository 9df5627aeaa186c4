// Where a buyer says how many tons they'd take at the open round's price.
import ../../share/lots { total_cost }
import ../../share/units { Dollars, Price, Tons }
import ../../src/figures { BuyerFigures }
import ../../src/rounds
import ./layout { Field }
import ./show { money, tons }

pub view AnswerForm(id: Text, figures: BuyerFigures) {
  var typed: Tons? = figures.answer else figures.demand
  var standing: Price? = standing_price(figures)
  live is_sent =
    figures.answer is not none and (@typed, @standing) == (figures.answer, standing_price(figures))
  live price = figures.round.price

  <form
    key={figures.round.number}
    on.submit={await Server.rounds.answer(id, figures.round.number, form)}
  >
    <Field
      label="Tons you'd take in all"
      hint={range_hint(figures)}
      name="tons"
      class="quantity"
      inputmode="numeric"
      autocomplete="off"
      value={edit @typed}
      required
    />
    <input
      type="range"
      aria-label="Slide to choose tons"
      min={figures.secured}
      max={figures.demand}
      value={edit @typed}
    />
    if @typed is some(wanted) and figures.secured <= wanted <= figures.demand {
      <p class="muted outlook">
        "If you got it all at this price, your bill would be {money(bill(figures, wanted))}."
        if wanted < figures.demand {
          " Once the round closes, you can't ask for the other {tons(figures.demand - wanted)} again."
        }
      </p>
    }
    <Field
      label="Stay in up to ($ a ton)"
      hint="Optional. Later rounds are answered with this quantity for you, until the price passes this. Nobody else sees it."
      name="standing_price"
      inputmode="decimal"
      autocomplete="off"
      value={edit @standing}
    />
    <button class.primary={not @is_sent}>
      if figures.answer is none { "Answer at {money(@price)}" } else { "Change answer" }
    </button>
  </form>
  <div role="status">
    if figures.answer is some(answer) {
      <p class="alert success">
        "You've asked for {tons(answer)}. You can change that while the round is open."
      </p>
    } else {
      <p class="alert warning">
        "If you don't answer, your demand falls to {tons(figures.secured)}."
      </p>
    }
  </div>
}

// The buyer's standing price, unless the auction has already reached it.
pub fn standing_price(figures: BuyerFigures) -> Price? {
  highest = try figures.standing_price
  if highest > figures.round.price { highest } else { none }
}

fn range_hint(figures: BuyerFigures) -> Text {
  if figures.secured == 0 { return "Up to {tons(figures.demand)}." }
  "From the {tons(figures.secured)} that you've secured, up to {tons(figures.demand)}."
}

// Secured tons keep their own prices, so only the rest cost this round's.
fn bill(figures: BuyerFigures, wanted: Tons) -> Dollars {
  total_cost(figures.lots) + Dollars(figures.round.price) * (wanted - figures.secured)
}
