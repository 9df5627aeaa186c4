// Where a buyer says how many tons they'd take at the open round's price.
import calls
import editing { Draft }
import ../../share/lots { total_cost }
import ../../share/shown { BuyerFigures }
import ../../share/units { Dollars, Price, Tons }
import ../../src/rounds
import ./layout { Field }
import ./show { money, tons }

data Answer { tons: Tons?, standing_price: Price? }

pub view AnswerForm(id: Text, figures: BuyerFigures, has_schedule: Bool) {
  // Each of a draft's parts follows what's saved, unless it has been edited.
  // allow(unchecked-edit): only its buyer answers, and a press is meant to save what they see.
  var draft =
    Draft.of(Answer { tons: suggested_tons(figures), standing_price: standing_price(figures) })
  live typed = @draft.tons.value()
  live is_sent = figures.answer is not none
    and (@typed, @draft.standing_price.value()) == (figures.answer, standing_price(figures))
  live price = figures.round.price

  // A schedule takes away that field, and what was typed in it mustn't be sent unseen.
  task clear_standing_price {
    run while has_schedule

    @draft.standing_price.set(none)
  }

  fn send(answer: Answer) {
    wanted = answer.tons else fail calls.invalid("This is required.", field: "tons")
    await Server.rounds.answer(id, figures.round.number, wanted, answer.standing_price)
  }

  <AnswerStatus figures={figures} has_schedule={has_schedule}/>
  <form
    class="answer-form"
    edits={edit @draft}
    key={figures.round.number}
    on.submit={
      await send(form)
      form.reset()
    }
  >
    <Field
      label="Tons you'd take in all"
      hint={range_hint(figures)}
      class="quantity"
      inputmode="numeric"
      autocomplete="off"
      value={edit @draft.tons}
      required
    />
    <TonsSlider figures={figures} wanted={edit @draft.tons}/>
    if @typed is some(wanted) { <Outlook figures={figures} wanted={wanted}/> }
    if not has_schedule {
      <Field
        label="Stay in up to ($ a ton)"
        hint="Optional and private. This quantity is sent for you in each later round, until the price passes this."
        inputmode="decimal"
        autocomplete="off"
        value={edit @draft.standing_price}
      />
    }
    <button class="big" class.primary={not @is_sent}>
      if figures.answer is none { "Answer at {money(@price)}" } else { "Change answer" }
    </button>
  </form>
}

// A finger that lands on a slider moves it, even if it's only scrolling. So style.css hides this on
// a touch screen, and it undoes a touch in a browser that doesn't say that it has one.
view TonsSlider(figures: BuyerFigures, edit wanted: Draft<Tons?>) {
  var before_touch: Draft<Tons?>? = none

  <input
    type="range"
    class="tons-slider"
    aria-label="Slide to choose tons"
    min={figures.secured}
    max={figures.demand}
    value={edit @wanted}
    on.pointerdown={@before_touch = if event.touch or event.pen { some(@wanted) } else { none }}
    on.keydown={@before_touch = none}
    on.input={if @before_touch is some(before) { @wanted = before }}
  />
}

// What's saved, whatever has been typed since.
view AnswerStatus(figures: BuyerFigures, has_schedule: Bool) {
  <div role="status">
    if figures.answer is some(answer) {
      <p class="alert success">"You've asked for {tons(answer)}. You can still change that."</p>
      if standing_price(figures) is some(highest) {
        <StandingPromise figures={figures} highest={highest}/>
      } else if not has_schedule {
        <p class="muted">"You'll answer any later rounds yourself."</p>
      }
    } else {
      <p class="alert warning">"With no answer, you drop to {tons(figures.secured)}."</p>
      <RemainderWarning figures={figures}/>
    }
  </div>
}

pub view StandingPromise(figures: BuyerFigures, highest: Price) {
  <p class="alert">
    "You'll stay in for {tons(figures.answer else figures.demand)} at any price up to {money(highest)}."
  </p>
}

// Silence counts as cutting back, so it shares in any remainder. Round 1 has none.
pub view RemainderWarning(figures: BuyerFigures) {
  price = figures.remainder_price() else return

  <p class="muted">
    "If this round is the last, you may still be sold some or all of the tons you give up, at {money(price)}."
  </p>
}

// What asking for `wanted` would mean.
view Outlook(figures: BuyerFigures, wanted: Tons) {
  if wanted < figures.secured or wanted > figures.demand { return }
  <p class="muted outlook">
    "If you got it all at this price, your bill would be {money(bill(figures, wanted))}."
    if wanted < figures.demand {
      " In later rounds you can't ask for the other {tons(figures.demand - wanted)} again."
      if figures.remainder_price() is some(price) {
        " If this is the last, you may be sold some or all of them at {money(price)}."
      }
    }
  </p>
}

// Round 1 starts blank, so that one careless press can't ask for the whole supply.
fn suggested_tons(figures: BuyerFigures) -> Tons? {
  if figures.history.is_empty() { figures.answer } else { figures.answer else figures.demand }
}

// The buyer's standing price, unless the auction has already reached it.
pub fn standing_price(figures: BuyerFigures) -> Price? {
  highest = try figures.standing_price
  if highest > figures.round.price { highest } else { none }
}

fn range_hint(figures: BuyerFigures) -> Text {
  if figures.secured == 0 { return "Up to {tons(figures.demand)}." }
  "From the {tons(figures.secured)} that you've secured, up to {tons(figures.demand)}."
}

// Secured tons keep their own prices, so only the rest cost this round's.
fn bill(figures: BuyerFigures, wanted: Tons) -> Dollars {
  total_cost(figures.lots) + Dollars(figures.round.price) * (wanted - figures.secured)
}
