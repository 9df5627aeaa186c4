// A buyer's saved schedule, and what it means for the open round.
import widgets/dialog
import ../../share/schedule { Schedule }
import ../../share/shown { BuyerFigures }
import ../../src/rooms { Room }
import ../../src/schedules
import ./show { money, tons }

pub fn may_change_schedule(room: Room) -> Bool {
  room.part is :entering(some(:waiting | :admitted(_))) | :bidding(_)
    and room.phase is not :finished
}

pub view ScheduleCard(room: Room) {
  live has_stopped_bidding = room.part is :bidding(figures) and figures.has_stopped_bidding()

  if room.schedule is some(saved) {
    <div class="card stack schedule">
      <h2>"Your schedule"</h2>
      if saved.is_on_hold and room.phase is not :finished { <HoldWarning/> }
      <ol>
        for i, step in saved.steps key i { <li>"{tons(step.tons)} up to {money(step.price)}"</li> }
      </ol>
      <p class="muted">
        "Above {money(saved.last_price())}, it asks only for the tons that you've secured. "
        <RemainderNote/>
        if room.phase is :upcoming and may_change_schedule(room) {
          " Withdrawing removes your schedule."
        }
      </p>
      if may_change_schedule(room) {
        <div class="row">
          <a class="button" class.primary={saved.is_on_hold} href="/auctions/{room.id}/schedule">
            if saved.is_on_hold { "Review and save" } else { "Edit schedule" }
          </a>
          <RemoveButton id={room.id}/>
        </div>
      }
    </div>
  } else if may_change_schedule(room) and not @has_stopped_bidding {
    <div class="card stack schedule">
      <h2>"Let a schedule bid for you"</h2>
      <p class="muted">
        "Say how many tons you'd take up to each price, and every round is answered for you. Nobody else sees it."
      </p>
      <div class="row">
        <a class="button" href="/auctions/{room.id}/schedule">"Leave a schedule"</a>
      </div>
    </div>
  }
}

pub view HoldWarning() {
  <p class="alert warning" role="status">
    "Your schedule is on hold, because the terms changed or you were declined. It answers nothing until you save it again."
  </p>
}

pub view RemainderNote() {
  "If it cuts back in the last round, you may still be sold some or all of the tons it gives up, at the price of the round before."
}

view RemoveButton(id: Text) {
  <button
    class="ghost"
    on.click={
      if await dialog.confirm(
        "Remove your schedule? Any answer that's in stays, and you'll answer later rounds yourself.",
        accept: "Remove",
        is_destructive: true,
      ) {
        await Server.schedules.remove(id)
      }
    }
  >
    "Remove schedule"
  </button>
}

// This goes below the answer form, so that it doesn't move its button.
pub view ScheduleStatus(schedule: Schedule?, figures: BuyerFigures) {
  saved = schedule else return

  if figures.round.stage is :finished or figures.has_stopped_bidding() { return }
  <div class="schedule-status" role="status">
    match saved.answer(figures.round.price, figures.secured, figures.demand) {
      none => <p class="alert warning">"Your schedule is on hold, so it won't answer for you."</p>
      some(_) if figures.round.stage is not :open => <p class="muted">
        "Your schedule will answer the next round for you."
      </p>
      some(given) if figures.answer is none => <p class="alert">
        "If there's more time, your schedule will ask for {tons(given)}."
      </p>
      some(given) if figures.answer != given => <p class="alert warning">
        "Your answer differs from your schedule, which would give {tons(given)}."
      </p>
      some(_) => <p class="muted">
        "Your schedule gives this answer, and will answer later rounds."
      </p>
    }
  </div>
}
