// Where a buyer edits their schedule. It's a screen of its own, so that it takes no room from the
// answer form, and what's typed outlasts a change of round.
import calls
import drafts
import editing { Draft }
import icons { Icon }
import router
import ../../share/schedule { max_steps }
import ../../share/units { Dollars, Price }
import ../../src/rooms { Room }
import ../../src/schedules
import ../../src/steps { SentStep }
import ../../src/terms { Terms }
import ./layout { Shell }
import ./room_screen { RoomHeader, SaleTerms }
import ./schedule_card { HoldWarning, may_change_schedule, RemainderNote }
import ./show { money }

view ScheduleScreen(id: Text) at "/auctions/{id}/schedule" in Shell {
  live room = await Server.rooms.one(id)

  <title>"Your schedule · Quarry Clock"</title>
  <RoomHeader terms={@room.terms}/>
  if may_change_schedule(@room) {
    <ScheduleForm room={@room}/>
  } else {
    <p class="empty">
      "You can't leave a schedule in this auction now. "
      <a href="/auctions/{id}">"Go to the auction"</a>
    </p>
  }
  <SaleTerms terms={@room.terms}/>
}

// The ids only tell the form's rows apart. A saved step's is its price in cents, which no other
// has.
data Row { key id: Int, tons: Int, price: Dollars }
data Rows { steps: List<Row> }

view ScheduleForm(room: Room) {
  // allow(unchecked-edit): only its buyer writes the steps, and a save is meant to replace them.
  var draft = Draft.of(saved_rows(room)).preset((edit new) => {
    if new.steps.is_empty() { new.steps.add().id.set(0) }
  })

  live decision = calls.deciding_on(Terms { ..room.terms, starts: none })
  live is_full = @draft.steps.size >= max_steps

  fn insert_step(index: Int) {
    var row = Draft<Row>.blank()
    row.id.set(-1 - Random.below(1 << 50))
    @draft.steps.insert(index, row)
  }

  fn save(rows: Rows) {
    sent = rows.steps.map(row => SentStep { tons: row.tons, price: row.price })
    await Server.schedules.save(room.id, @decision.seen, sent) catch e {
      if e.code != "changed_elsewhere" { fail e }
      fail calls.invalid("The terms have changed. Look them over below, and save again.")
    }
  }

  <form
    class="card schedule-form"
    edits={edit @draft}
    key={room.id}
    on.submit={
      await save(form)
      form.reset()
      router.push("/auctions/{room.id}")
    }
  >
    <h2>"Your schedule"</h2>
    <drafts.Autosave name="schedule"/>
    if room.schedule?.is_on_hold == true { <HoldWarning/> }
    <p class="muted">
      "Say how many tons you'd take in all, up to each price. From step to step, prices rise and tons fall. The last price has to be at least {money(current_price(room))}."
    </p>
    <div class="step-rows">
      <div class="step-row muted" aria-hidden="true">
        <span></span><span>"Tons"</span><span>"Up to ($ a ton)"</span>
      </div>
      for i, row in @draft.steps {
        <div class="step-row">
          <span class="muted" aria-hidden="true">{i + 1}</span>
          <input
            aria-label="Step {i + 1}: tons"
            inputmode="numeric"
            autocomplete="off"
            value={edit @draft.steps[i].tons}
            required
          />
          <input
            aria-label="Step {i + 1}: price"
            inputmode="decimal"
            autocomplete="off"
            value={edit @draft.steps[i].price}
            required
          />
          <button
            type="button"
            class="ghost icon"
            aria-label="Add a step before step {i + 1}"
            title="Add a step before this"
            disabled={@is_full}
            on.click={insert_step(i)}
          >
            <Icon name={icons.plus}/>
          </button>
          <button
            type="button"
            class="ghost icon"
            aria-label="Remove step {i + 1}"
            title="Remove this step"
            disabled={@draft.steps.size == 1}
            on.click={_ = @draft.steps.remove(i)}
          >
            <Icon name={icons.x}/>
          </button>
        </div>
      }
    </div>
    <button type="button" disabled={@is_full} on.click={insert_step(@draft.steps.size)}>
      "Add a step"
    </button>
    <p class="muted">
      "Above the last price, it asks only for the tons that you've secured. "
      <RemainderNote/>
    </p>
    if room.part is :bidding(_) {
      <p class="muted">
        "Saving ends any standing price. If a round is taking answers and yours isn't in, the schedule answers at once."
      </p>
    }
    <footer>
      <button class="primary">"Save schedule"</button>
      <button
        type="button"
        on.click={
          form.reset()
          router.push("/auctions/{room.id}")
        }
      >
        "Cancel"
      </button>
    </footer>
  </form>
}

fn saved_rows(room: Room) -> Rows {
  saved = room.schedule?.steps else []
  Rows { steps: saved.map(it => Row { id: it.price.units, tons: it.tons, price: it.price }) }
}

fn current_price(room: Room) -> Price {
  if room.part is :bidding(figures) { figures.round.price } else { room.terms.opening_price }
}
