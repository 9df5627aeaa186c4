// The auctioneer's controls for opening and closing rounds.
import calls
import locale
import widgets/dialog
import ../../share/shown { DeskFigures }
import ../../share/units { Dollars, Price }
import ../../src/rounds { Lineup, Minutes }
import ./layout { Field }
import ./round_board { takes_answers }
import ./server_clock
import ./show { money, tons }

const lengths: List<(Int, Text)> = [
  (2, "2 minutes"), (5, "5 minutes"), (10, "10 minutes"), (30, "30 minutes"), (60, "1 hour"),
  (240, "4 hours"), (1_440, "1 day"),
]

// It's kept from one round to the next.
var round_minutes: Minutes = 10

view LengthField() {
  <label>
    "Time to answer"
    <select value={edit @round_minutes}>
      for (minutes, label) in lengths key minutes { <option value="{minutes}">{label}</option> }
    </select>
  </label>
}

pub view StartForm(id: Text, lineup: Lineup, waiting: Int) {
  live admitted = lineup.admitted.size
  live left_out = if waiting > 0 { ", and leaves out {waiting} still waiting" } else { "" }

  <form
    on.submit={
      // allow(unchecked-edit): deciding_on would also refuse a change that was confirmed or undone.
      confirmed = calls.Seen.of(lineup)
      detail = "It's for {tons(lineup.terms.supply)}, from {money(lineup.terms.opening_price)} a ton. This fixes the terms and the {@admitted.with_noun("buyer", "buyers")}{@left_out}. It can't be undone."
      if await dialog.confirm("Start the auction?", detail, accept: "Start") {
        await Server.rounds.start(id, confirmed, @round_minutes)
      }
    }
  >
    <LengthField/>
    <button class="primary big" disabled={@admitted == 0}>
      "Open round 1 at {money(lineup.terms.opening_price)}"
    </button>
    if @admitted == 0 { <p class="muted">"Admit at least one buyer first."</p> }
  </form>
}

pub view OpenRoundControls(id: Text, desk: DeskFigures) {
  live round = desk.round.number
  live awaited = desk.bidders.filter(it => it.response is :awaited).map(it => it.name)
  live answered = desk.bidders.count(it => it.response is :answered)
  live must_wait = not @awaited.is_empty() and takes_answers(desk.round, server_clock.now)

  <p class="answers" role="status">"{@answered} of {@answered + @awaited.size} answers are in."</p>
  <progress
    aria-label="Answers in"
    value="{@answered}"
    max="{@answered + @awaited.size}"
  ></progress>
  if not @awaited.is_empty() and @awaited.size <= 5 {
    <p>"Waiting for {locale.list(@awaited)}."</p>
  }
  <p class="muted">
    "Quantities are sealed until the round closes."
    if @must_wait {
      " You can close it once everyone has answered, or time is up."
    }
  </p>
  <button
    class="primary big"
    disabled={@must_wait}
    on.click={
      (closing, silent) = (@round, copy @awaited)
      if silent.is_empty() or await confirm_closing_without(silent, desk.remainder_price()) {
        await Server.rounds.close(id, closing)
      }
    }
  >
    "Close round {@round}"
  </button>
  <div class="row more-time">
    <span class="muted">"More time"</span>
    <button class="small" on.click={await Server.rounds.extend(id, @round, 5)}>"+5 minutes"</button>
    <button class="small" on.click={await Server.rounds.extend(id, @round, 60)}>"+1 hour"</button>
  </div>
}

fn confirm_closing_without(silent: [Text], price: Price?) -> Bool {
  remainder = if price is some(earlier) {
    " If this round is the last, they may still be sold some or all of the tons they give up, at {money(earlier)}."
  } else {
    ""
  }

  await dialog.confirm(
    "Close without {locale.list(silent)}?",
    "A buyer who hasn't answered is cut back to what they've secured, and can't bid for more.{remainder}",
    accept: "Close anyway",
    is_destructive: true,
  )
}

pub view NextRoundForm(id: Text, desk: DeskFigures) {
  live next = desk.round.number + 1
  var typed: Price? = suggested_price(desk)

  // A slip of the finger can't be undone, so the rise is spelled out first.
  action announce(price: Price) {
    skip if running

    (round, last) = (@next, desk.round.price)
    question = "Announce {money(price)} a ton?"
    detail = "That's {money(Dollars(price) - last)} more than in round {round - 1}. The price can't come down again."
    if price <= last or await dialog.confirm(question, detail, accept: "Announce") {
      await Server.rounds.open(id, round, price, @round_minutes)
    }
  }

  <form key={@next} on.submit={announce(form)}>
    <Field
      label="Next price ($ a ton)"
      name="price"
      class="quantity"
      inputmode="decimal"
      autocomplete="off"
      value={edit @typed}
      required
    />
    <LengthField/>
    <button class="primary big">"Open round {@next}"</button>
  </form>
}

pub view StopButton(id: Text, round: Int, sold: Int, unsold: Int) {
  <button
    class="ghost"
    on.click={
      confirmed_round = round
      detail = "It ends after round {round}, with {tons(sold)} sold and {tons(unsold)} unsold. Each buyer keeps just what they've secured. It can't be undone."
      if await dialog.confirm("Stop the auction?", detail, accept: "Stop", is_destructive: true) {
        await Server.rounds.stop(id, confirmed_round)
      }
    }
  >
    "Stop the auction"
  </button>
}

// The same rise as last time, or about 5% after round 1.
fn suggested_price(desk: DeskFigures) -> Price? {
  (round, last) = (desk.round.number, Dollars(desk.round.price))
  rise = if round > 1 { last - desk.closed_price(round - 1) } else { last.div(20, :up) }
  Price.of(last + rise)
}
