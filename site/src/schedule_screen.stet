// Where a buyer edits their schedule. It's a screen of its own, so that it takes no room from the
// answer form, and what's typed outlasts a change of round.
import calls
import drafts
import editing { Draft }
import icons { Icon }
import router
import ../../share/schedule { max_steps }
import ../../share/units { Dollars, Price }
import ../../src/rooms { Room }
import ../../src/schedules
import ../../src/steps { SentStep }
import ../../src/terms { Terms }
import ./layout { Shell }
import ./room_screen { RoomHeader, SaleTerms }
import ./schedule_card { HoldWarning, may_change_schedule, RemainderNote }
import ./show { money }

view ScheduleScreen(id: Text) at "/auctions/{id}/schedule" in Shell {
  live room = await Server.rooms.one(id)

  <title>"Your schedule · Quarry Clock"</title>
  <RoomHeader terms={@room.terms}/>
  if may_change_schedule(@room) {
    <ScheduleForm room={@room}/>
  } else {
    <p class="empty">
      "You can't leave a schedule in this auction now. "
      <a href="/auctions/{id}">"Go to the auction"</a>
    </p>
  }
  <SaleTerms terms={@room.terms}/>
}

// The ids only tell the form's rows apart. A saved step's is its price in cents, which no other
// has.
data Row { id: Int, tons: Int? = none, price: Dollars? = none }

// A draft merges each saved change into what's being edited, which would mix two schedules. So this
// one has two versions of the steps. The first follows the saved schedule, and is shown until the
// buyer changes anything. The second is then their own, which no saved change reaches.
data Version { key index: Int, steps: List<Row> }

const saved = 0
const own = 1

view ScheduleForm(room: Room) {
  // allow(unchecked-edit): only its buyer writes the steps, and a save is meant to replace them.
  var draft = Draft.of(untouched_versions(room))
  live shown = if @draft[own].steps.is_empty() { saved } else { own }
  live decision = calls.deciding_on(Terms { ..room.terms, starts: none })
  live is_full = @draft[@shown].steps.size >= max_steps

  // Every change to the steps has to call this.
  fn take_over() {
    if @shown == own { return }
    @draft[own].steps = replace(edit @draft[saved].steps, Draft.of(saved_rows(room)))
  }

  fn insert_step(index: Int) {
    take_over()
    @draft[own].steps.insert(index, Draft.of(Row { id: -1 - Random.below(1 << 50) }))
  }

  fn remove_step(index: Int) {
    take_over()
    _ = @draft[own].steps.remove(index)
  }

  fn save(versions: List<Version>) {
    sent = versions[@shown].steps.map(row => as_step(row))
    await Server.schedules.save(room.id, @decision.seen, sent) catch e {
      if e.code == "changed_elsewhere" {
        fail calls.invalid("The terms have changed. Look them over below, and save again.")
      }

      // The form finds a step that's refused by its place in the draft.
      fail calls.CallError { ..e, field: e.field.map(it => "versions[{@shown}].{it}") }
    }
  }

  <form
    class="card schedule-form"
    edits={edit @draft}
    key={room.id}
    on.submit={
      await save(form)
      form.reset()
      router.push("/auctions/{room.id}")
    }
  >
    <h2>"Your schedule"</h2>
    <drafts.Autosave name="schedule"/>
    if room.schedule?.is_on_hold == true { <HoldWarning/> }
    <p class="muted">
      "Say how many tons you'd take in all, up to each price. From step to step, prices rise and tons fall. The last price has to be at least {money(current_price(room))}."
    </p>
    <div class="step-rows">
      <div class="step-row muted" aria-hidden="true">
        <span></span><span>"Tons"</span><span>"Up to ($ a ton)"</span>
      </div>
      for i, row in @draft[@shown].steps key row.id.text() {
        <div class="step-row">
          <span class="muted" aria-hidden="true">{i + 1}</span>
          <input
            aria-label="Step {i + 1}: tons"
            inputmode="numeric"
            autocomplete="off"
            value={edit @draft[@shown].steps[i].tons}
            on.input={take_over()}
            required
          />
          <input
            aria-label="Step {i + 1}: price"
            inputmode="decimal"
            autocomplete="off"
            value={edit @draft[@shown].steps[i].price}
            on.input={take_over()}
            required
          />
          <button
            type="button"
            class="ghost icon"
            aria-label="Add a step before step {i + 1}"
            title="Add a step before this"
            disabled={@is_full}
            on.click={insert_step(i)}
          >
            <Icon name={icons.plus}/>
          </button>
          <button
            type="button"
            class="ghost icon"
            aria-label="Remove step {i + 1}"
            title="Remove this step"
            disabled={@draft[@shown].steps.size == 1}
            on.click={remove_step(i)}
          >
            <Icon name={icons.x}/>
          </button>
        </div>
      }
    </div>
    <button type="button" disabled={@is_full} on.click={insert_step(@draft[@shown].steps.size)}>
      "Add a step"
    </button>
    <p class="muted">
      "Above the last price, it asks only for the tons that you've secured. "
      <RemainderNote/>
    </p>
    if room.part is :bidding(_) {
      <p class="muted">
        "Saving ends any standing price. If a round is taking answers and yours isn't in, the schedule answers at once."
      </p>
    }
    <footer>
      <button class="primary">"Save schedule"</button>
      <button
        type="button"
        on.click={
          form.reset()
          router.push("/auctions/{room.id}")
        }
      >
        "Cancel"
      </button>
    </footer>
  </form>
}

fn untouched_versions(room: Room) -> List<Version> {
  [Version { index: saved, steps: saved_rows(room) }, Version { index: own, steps: [] }]
}

// With no schedule, there's one blank row to begin with.
fn saved_rows(room: Room) -> List<Row> {
  steps = room.schedule?.steps else return [Row { id: 0 }]
  steps.map(it => Row { id: it.price.units, tons: it.tons, price: it.price })
}

fn as_step(row: Row) -> SentStep {
  (some(tons), some(price)) = (row.tons, row.price) else fail calls.invalid("Fill in every step.")
  SentStep { tons, price }
}

fn current_price(room: Room) -> Price {
  if room.part is :bidding(figures) { figures.round.price } else { room.terms.opening_price }
}
