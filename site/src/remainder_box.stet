// Where a buyer says that they'd rather not have any of the remainder.
import ../../share/shown { BuyerFigures }
import ../../src/rounds

// This goes below the answer form, so that it doesn't move its button.
pub view RemainderBox(id: Text, figures: BuyerFigures) {
  live is_ticked = Server.rounds.set_avoids_remainder.pending_for(id)?.avoids_remainder
    else figures.avoids_remainder
  live is_finished = figures.round.stage is :finished

  if @is_finished and not figures.avoids_remainder { return }
  <div class="remainder-box">
    <label>
      <input
        type="checkbox"
        checked={@is_ticked}
        disabled={@is_finished}
        on.change={Server.rounds.set_avoids_remainder(id, checked)}
      />
      "I'd rather not have any of the remainder"
    </label>
    if not @is_finished {
      <small class="hint">
        "Private, and saved at once. Buyers who haven't ticked this get it first. If it's more than their cuts, you may still be sold some or all of the tons you give up."
      </small>
    }
  </div>
}
