// Where a buyer says how many tons they'd take at the open round's price.
import ../../share/lots { total_cost }
import ../../share/units { Dollars, Price, Tons }
import ../../src/figures { BuyerFigures }
import ../../src/rounds
import ./layout { Field }
import ./show { money, tons }

pub view AnswerForm(id: Text, figures: BuyerFigures, has_schedule: Bool) {
  var typed: Tons? = suggested_tons(figures)
  var standing: Price? = standing_price(figures)
  live is_sent =
    figures.answer is not none and (@typed, @standing) == (figures.answer, standing_price(figures))
  live price = figures.round.price

  <AnswerStatus figures={figures} has_schedule={has_schedule}/>
  <form
    key={figures.round.number}
    on.submit={await Server.rounds.answer(id, figures.round.number, form)}
  >
    <Field
      label="Tons you'd take in all"
      hint={range_hint(figures)}
      name="tons"
      class="quantity"
      inputmode="numeric"
      autocomplete="off"
      value={edit @typed}
      required
    />
    <TonsSlider figures={figures} wanted={@typed} on.slide={@typed = value}/>
    if @typed is some(wanted) { <Outlook figures={figures} wanted={wanted}/> }
    if not has_schedule {
      <Field
        label="Stay in up to ($ a ton)"
        hint="Optional and private. This quantity is sent for you in each later round, until the price passes this."
        name="standing_price"
        inputmode="decimal"
        autocomplete="off"
        value={edit @standing}
      />
    }
    <button class="big" class.primary={not @is_sent}>
      if figures.answer is none { "Answer at {money(@price)}" } else { "Change answer" }
    </button>
  </form>
}

// A finger that lands on a slider moves it, even if it's only scrolling. So style.css hides this on
// a touch screen, and it ignores touches in a browser that doesn't say that it has one.
view TonsSlider(figures: BuyerFigures, wanted: Tons?, on.slide: Tons?) {
  var is_touched = false

  <input
    type="range"
    class="tons-slider"
    aria-label="Slide to choose tons"
    min={figures.secured}
    max={figures.demand}
    value={wanted}
    on.pointerdown={@is_touched = event.touch or event.pen}
    on.keydown={@is_touched = false}
    on.input={if not @is_touched { on.slide(value) }}
  />
}

// What's saved, which the form's fields don't follow if it's changed on another device.
view AnswerStatus(figures: BuyerFigures, has_schedule: Bool) {
  <div role="status">
    if figures.answer is some(answer) {
      <p class="alert success">"You've asked for {tons(answer)}. You can still change that."</p>
      if standing_price(figures) is some(highest) {
        <StandingPromise figures={figures} highest={highest}/>
      } else if not has_schedule {
        <p class="muted">"You'll answer any later rounds yourself."</p>
      }
    } else {
      <p class="alert warning">"With no answer, you drop to {tons(figures.secured)}."</p>
      <RemainderWarning figures={figures}/>
    }
  </div>
}

pub view StandingPromise(figures: BuyerFigures, highest: Price) {
  <p class="alert">
    "You'll stay in for {tons(figures.answer else figures.demand)} at any price up to {money(highest)}."
  </p>
}

// Silence counts as cutting back, so it shares in any remainder. Round 1 has none.
pub view RemainderWarning(figures: BuyerFigures) {
  last = figures.history.last() else return

  <p class="muted">
    "If this round is the last, you may still be sold some of the rest at {money(last.price)}."
  </p>
}

// What asking for `wanted` would mean.
view Outlook(figures: BuyerFigures, wanted: Tons) {
  if wanted < figures.secured or wanted > figures.demand { return }
  <p class="muted outlook">
    "If you got it all at this price, your bill would be {money(bill(figures, wanted))}."
    if wanted < figures.demand {
      " In later rounds you can't ask for the other {tons(figures.demand - wanted)} again."
      if figures.history.last() is some(last) {
        " If this round is the last, you may be sold some of them at {money(last.price)}."
      }
    }
  </p>
}

// Round 1 starts blank, so that one careless press can't ask for the whole supply.
fn suggested_tons(figures: BuyerFigures) -> Tons? {
  if figures.history.is_empty() { figures.answer } else { figures.answer else figures.demand }
}

// The buyer's standing price, unless the auction has already reached it.
pub fn standing_price(figures: BuyerFigures) -> Price? {
  highest = try figures.standing_price
  if highest > figures.round.price { highest } else { none }
}

fn range_hint(figures: BuyerFigures) -> Text {
  if figures.secured == 0 { return "Up to {tons(figures.demand)}." }
  "From the {tons(figures.secured)} that you've secured, up to {tons(figures.demand)}."
}

// Secured tons keep their own prices, so only the rest cost this round's.
fn bill(figures: BuyerFigures, wanted: Tons) -> Dollars {
  total_cost(figures.lots) + Dollars(figures.round.price) * (wanted - figures.secured)
}
