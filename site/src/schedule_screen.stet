// Where a buyer edits their schedule. It's a screen of its own, so that it takes no room from the
// answer form, and what's typed outlasts a change of round.
part schedule_draft

import calls
import drafts
import editing { Draft }
import icons { Icon }
import router
import ../../share/schedule { max_steps, Schedule }
import ../../share/units { Dollars, Price }
import ../../src/rooms { Room }
import ../../src/schedules
import ../../src/steps { SentStep }
import ./layout { Shell }
import ./room_screen { RoomHeader, SaleTerms }
import ./schedule_card { HoldWarning, may_change_schedule, RemainderNote }
import ./show { money }

view ScheduleScreen(id: Text) at "/auctions/{id}/schedule" in Shell {
  live room = await Server.rooms.one(id)

  <title>"Your schedule · Quarry Clock"</title>
  <RoomHeader terms={@room.terms}/>
  if may_change_schedule(@room) {
    <ScheduleForm room={@room}/>
  } else {
    <p class="empty">
      "You can't leave a schedule in this auction now. "
      <a href="/auctions/{id}">"Go to the auction"</a>
    </p>
  }
  <SaleTerms terms={@room.terms}/>
}

view ScheduleForm(room: Room) {
  // allow(unchecked-edit): only its buyer writes the steps, and a save is meant to replace them.
  var draft = Draft.of(untouched_versions(room.schedule))
  live decision = calls.deciding_on(room.terms.without_start())

  fn save(versions: List<Version>) {
    sent = steps_to_send(versions, shown_in(@draft))
    await Server.schedules.save(room.id, @decision.seen, sent) catch e {
      if e.code == "changed_elsewhere" {
        fail calls.invalid("The terms have changed. Look them over below, and save again.")
      }

      fail placed_in_draft(e, shown_in(@draft))
    }
  }

  <form
    class="card schedule-form"
    edits={edit @draft}
    key={room.id}
    on.submit={
      await save(form)
      form.reset()
      router.push("/auctions/{room.id}")
    }
  >
    <h2>"Your schedule"</h2>
    <drafts.Autosave name="schedule"/>
    if room.schedule?.is_on_hold == true { <HoldWarning/> }
    <p class="muted">
      "Say how many tons you'd take in all, up to each price. From step to step, prices rise and tons fall. The last price has to be at least {money(current_price(room))}."
    </p>
    <DraftSteps draft={edit @draft} schedule={room.schedule}/>
    <p class="muted">
      "Above the last price, it asks only for the tons that you've secured. "
      <RemainderNote/>
    </p>
    if room.part is :bidding(_) {
      <p class="muted">
        "Saving ends any standing price. If a round is taking answers and yours isn't in, the schedule answers at once."
      </p>
    }
    <footer>
      <button class="primary">"Save schedule"</button>
      <button
        type="button"
        on.click={
          form.reset()
          router.push("/auctions/{room.id}")
        }
      >
        "Cancel"
      </button>
    </footer>
  </form>
}

type RowChange = insert(index: Int) | remove(index: Int)

// Its fields edit `rows`, and its buttons leave their changes to `on.rearrange`.
view StepRows(edit rows: Draft<List<Row>>, on.rearrange: RowChange, ...div) {
  live is_full = @rows.size >= max_steps

  <div class="step-rows" ...>
    <div class="step-row muted" aria-hidden="true">
      <span></span><span>"Tons"</span><span>"Up to ($ a ton)"</span>
    </div>
    for i, row in @rows key row.id.text() {
      <div class="step-row">
        <span class="muted" aria-hidden="true">{i + 1}</span>
        <input
          aria-label="Step {i + 1}: tons"
          inputmode="numeric"
          autocomplete="off"
          value={edit @rows[i].tons}
          required
        />
        <input
          aria-label="Step {i + 1}: price"
          inputmode="decimal"
          autocomplete="off"
          value={edit @rows[i].price}
          required
        />
        <button
          type="button"
          class="ghost icon"
          aria-label="Add a step before step {i + 1}"
          title="Add a step before this"
          disabled={@is_full}
          on.click={on.rearrange(:insert(i))}
        >
          <Icon name={icons.plus}/>
        </button>
        <button
          type="button"
          class="ghost icon"
          aria-label="Remove step {i + 1}"
          title="Remove this step"
          disabled={@rows.size == 1}
          on.click={on.rearrange(:remove(i))}
        >
          <Icon name={icons.x}/>
        </button>
      </div>
    }
  </div>
  <button type="button" disabled={@is_full} on.click={on.rearrange(:insert(@rows.size))}>
    "Add a step"
  </button>
}

fn current_price(room: Room) -> Price {
  if room.part is :bidding(figures) { figures.round.price } else { room.terms.opening_price }
}
