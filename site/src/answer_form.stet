// Where a buyer says how many tons they'd take at the open round's price.
import ../../share/lots { total_cost }
import ../../share/units { Dollars, Tons }
import ../../src/figures { BuyerFigures }
import ../../src/rounds
import ./layout { Field }
import ./show { money, tons }

pub view AnswerForm(id: Text, figures: BuyerFigures) {
  var typed: Tons? = figures.answer else figures.demand
  live price = figures.round.price

  <form
    key={figures.round.number}
    on.submit={await Server.rounds.answer(id, figures.round.number, form)}
  >
    <Field
      label="Tons you'd take in all"
      hint={range_hint(figures)}
      name="tons"
      class="quantity"
      inputmode="numeric"
      autocomplete="off"
      value={edit @typed}
      required
    />
    <input
      type="range"
      aria-label="Slide to choose tons"
      min={figures.secured}
      max={figures.demand}
      value={edit @typed}
    />
    if @typed is some(wanted) and figures.secured <= wanted <= figures.demand {
      <p class="muted outlook">
        "If you got it all at this price, your bill would be {money(bill(figures, wanted))}."
        if wanted < figures.demand {
          " Once the round closes, you can't ask for the other {tons(figures.demand - wanted)} again."
        }
      </p>
    }
    <button class.primary={figures.answer is none or figures.answer != @typed}>
      if figures.answer is none { "Answer at {money(@price)}" } else { "Change answer" }
    </button>
  </form>
  <div role="status">
    if figures.answer is some(answer) {
      <p class="alert success">
        "You've asked for {tons(answer)}. You can change that while the round is open."
      </p>
    } else {
      <p class="alert warning">
        "If you don't answer, your demand falls to {tons(figures.secured)}."
      </p>
    }
  </div>
}

fn range_hint(figures: BuyerFigures) -> Text {
  if figures.secured == 0 { return "Up to {tons(figures.demand)}." }
  "From the {tons(figures.secured)} that you've secured, up to {tons(figures.demand)}."
}

// Secured tons keep their own prices, so only the rest cost this round's.
fn bill(figures: BuyerFigures, wanted: Tons) -> Dollars {
  total_cost(figures.lots) + Dollars(figures.round.price) * (wanted - figures.secured)
}
