// What a buyer's screens say about their schedule.
import calls { Seen }
import test_tabs { BrowserTab, css }
import server/scenarios { wait }
import ../share/terms { Terms }
import ./entries
import ./helpers/readings { figures_of }
import ./helpers/sales { limestone, ready_sale, started_sale }
import ./helpers/sample_steps { anns_steps, as_saved, cys_steps, staircase, steps_of }
import ./helpers/screens {
  remainder_box, schedule_form_of, screen_of, standing_field, tons_field, type_step,
}
import ./helpers/users { id_of }
import ./main { play }
import ./rounds

with scenarios, test_tabs

const anns_lines: List<Text> = ["800 t up to $10.50", "700 t up to $11.00", "500 t up to $13.00"]

fn status(tab: BrowserTab) -> Text {
  wait(2s)
  tab.texts(css(".schedule-status")).join("")
}

test "a buyer sees their steps and what follows the last, until after the finish" {
  play(() => {
    sale = ready_sale()
    sale.save(sale.ann, anns_steps)
    tab = screen_of(sale.ann, sale)
    expect tab.texts(css(".schedule li")) == anns_lines
    expect tab.has_text(
      css(".schedule"),
      "Above $13.00, it asks only for the tons that you've secured.",
    )
    expect tab.has_text(
      css(".schedule"),
      "you may still be sold some or all of the tons it gives up",
    )
    expect tab.has_text(css(".schedule"), "Withdrawing removes your schedule.")
    sale.start()
    sale.play_round(1, 800, 0, 0)
    expect status(tab) == "" and tab.texts(css(".schedule li")) == anns_lines
    expect tab.count(css(".schedule :is(a, button)")) == 0
  })
}

test "the screen says when the answer differs from the schedule's" {
  play(() => {
    sale = started_sale()
    sale.ann.send(Server.rounds.answer(sale.id, 1, 800, 20))
    for rival in [copy sale.bo, copy sale.cy] { rival.send(Server.rounds.answer(sale.id, 1, 450)) }
    sale.close(1)
    sale.open(2, 11)
    tab = screen_of(sale.ann, sale)
    expect status(tab) == "" and tab.value(standing_field) == "20.00"

    sale.save(sale.ann, anns_steps)
    expect status(tab) == "Your answer differs from your schedule, which would give 700 t."
    expect tab.has_text(css(".controls"), "You've asked for 800 t.")
    expect not tab.is_visible(standing_field) and not tab.screen().contains("rounds yourself")
    tab.type(tons_field, "700")
    tab.click("Change answer")
    expect status(tab) == "Your schedule gives this answer, and will answer later rounds."
    sale.play_round(2, 700, 450, 450)
    expect status(tab) == "Your schedule will answer the next round for you."
  })
}

test "a schedule that's saved too late says what more time would bring" {
  play(() => {
    sale = started_sale()
    wait(10m)
    sale.save(sale.ann, cys_steps)
    tab = screen_of(sale.ann, sale)
    expect status(tab) == "If there's more time, your schedule will ask for 300 t."
    sale.office.send(Server.rounds.extend(sale.id, 1, 5))
    wait(2s)
    expect tab.has_text(css(".controls"), "You've asked for 300 t.")
  })
}

test "a buyer removes their schedule, which leaves its answer" {
  play(() => {
    sale = started_sale()
    sale.save(sale.ann, anns_steps)
    tab = screen_of(sale.ann, sale)
    tab.click("Remove schedule")
    tab.click("Remove")
    expect sale.schedule_of(sale.ann) is none and figures_of(sale.ann, sale.id).answer == 800
    expect tab.is_visible(standing_field)
      and tab.is_visible("You'll answer any later rounds yourself.")
  })
}

test "the screen says that a schedule is on hold, before the start and after it" {
  play(() => {
    sale = ready_sale()
    sale.save(sale.ann, anns_steps)
    tab = screen_of(sale.ann, sale)
    expect not tab.screen().contains("on hold")
    if each(false, true) {
      ann_id = id_of(sale.office, "ann")
      sale.office.send(Server.entries.decline(sale.id, ann_id, Seen.of(:admitted(none))))
      wait(2s)
      expect tab.has_text(css(".schedule"), "on hold")
        and tab.count(css(".schedule :is(a, button)")) == 0
      sale.office.send(Server.entries.admit(sale.id, ann_id, Seen.of(:declined)))
    } else {
      sale.change_terms(Terms { ..limestone, supply: 900 })
    }

    wait(2s)
    expect tab.has_text(css(".schedule"), "It answers nothing until you save it again.")
    sale.start()
    expect status(tab) == "Your schedule is on hold, so it won't answer for you."
  })
}

test "a buyer who has stopped bidding isn't offered a schedule, and the board ignores one" {
  play(() => {
    sale = started_sale()
    sale.play_round(1, 800, 600, 0)
    sale.open(2, 11)
    tab = screen_of(sale.cy, sale)
    expect tab.is_visible("You've stopped bidding, so there's nothing more to answer.")
    expect tab.is_enabled(remainder_box) and tab.count(css(".board button")) == 0
    expect tab.count(css(".schedule")) == 0

    board = tab.texts(css(".controls"))
    sale.save(sale.cy, steps_of([(300, 12)]))
    expect status(tab) == "" and tab.texts(css(".controls")) == board
    expect tab.texts(css(".schedule li")) == ["300 t up to $12.00"]
  })
}

// ## Editing

test "a buyer leaves a schedule, and then adds, changes and removes steps" {
  play(() => {
    sale = ready_sale()
    tab = screen_of(sale.ann, sale)
    tab.click("Leave a schedule")
    type_step(tab, 1, "800", "10.5")
    tab.click("Add a step")
    type_step(tab, 2, "500", "13")
    tab.click("Add a step before step 2")
    type_step(tab, 2, "700", "11")
    tab.click("Save schedule")
    expect tab.address() == "/auctions/{sale.id}" and tab.texts(css(".schedule li")) == anns_lines

    tab.click("Edit schedule")
    tab.click("Remove step 2")
    expect tab.value("Step 2: tons") == "500"
    type_step(tab, 1, "1,000", "12")
    tab.click("Save schedule")
    expect sale.schedule_of(sale.ann) == as_saved(steps_of([(1_000, 12), (500, 13)]))
  })
}

test "a wrong step is marked, and what was typed stays" {
  play(() => {
    sale = ready_sale()
    sale.save(sale.ann, anns_steps)
    tab = schedule_form_of(sale.ann, sale)
    (field, typed, reason) = each(
      ("Step 3: tons", "700", "Step 3 needs fewer tons than step 2's 700 t."),
      ("Step 2: price", "10,000.01", "Step 2 needs a price from $0.01 to $10,000."),
      ("Step 2: tons", "1.5", "Enter a whole number."),
    )
    tab.type(field, typed)
    tab.click("Save schedule")
    expect tab.texts(css(".field-error")) == [reason]
    expect tab.attribute(field, "aria-invalid") == "true" and tab.value(field) == typed
    expect sale.schedule_of(sale.ann) == as_saved(anns_steps)
  })
}

test "no step can be added to twenty" {
  play(() => {
    sale = ready_sale()
    sale.save(sale.ann, staircase(20))
    tab = schedule_form_of(sale.ann, sale)
    expect tab.is_disabled("Add a step") and tab.is_disabled("Add a step before step 1")
    tab.click("Remove step 20")
    expect not tab.is_disabled("Add a step")
  })
}

test "what's typed outlasts a new start time and the start, and answers round 1 once it's saved" {
  play(() => {
    sale = ready_sale()
    tab = schedule_form_of(sale.ann, sale)
    type_step(tab, 1, "650", "12")
    sale.change_terms(Terms { ..limestone, starts: Clock.now() + 1s })
    wait(2s)
    sale.start()
    wait(2s)
    tab.click("Save schedule")
    expect tab.has_text(css(".controls"), "You've asked for 650 t.")
  })
}

test "Cancel drops what was typed, and a reload keeps it" {
  play(() => {
    sale = ready_sale()
    sale.save(sale.ann, anns_steps)
    tab = screen_of(sale.ann, sale)
    tab.click("Edit schedule")
    tab.click("Remove step 1")
    tab.click("Add a step")
    type_step(tab, 3, "100", "20")
    wait(2s)
    is_canceled = each(false, true)
    if is_canceled {
      tab.click("Cancel")
      tab.click("Edit schedule")
    } else {
      tab.reload()
    }

    tab.click("Save schedule")
    edited = steps_of([(700, 11), (500, 13), (100, 20)])
    expect sale.schedule_of(sale.ann) == as_saved(if is_canceled { anns_steps } else { edited })
  })
}

test "terms that change while the form is open stop its first save" {
  play(() => {
    sale = ready_sale()
    tab = schedule_form_of(sale.ann, sale)
    type_step(tab, 1, "650", "12")
    sale.change_terms(Terms { ..limestone, description: "It's wet." })
    wait(each(0s, 2s))  // The page may not have heard yet.
    tab.click("Save schedule")
    expect sale.schedule_of(sale.ann) is none
    expect tab.is_visible("The terms have changed. Look them over below, and save again.")
    wait(2s)
    expect tab.is_visible("It's wet.")
    tab.click("Save schedule")
    expect sale.schedule_of(sale.ann) == as_saved(steps_of([(650, 12)]))
  })
}

test "a buyer takes their schedule off hold by saving it as it is" {
  play(() => {
    sale = ready_sale()
    sale.save(sale.ann, anns_steps)
    tab = screen_of(sale.ann, sale)
    sale.change_terms(Terms { ..limestone, supply: 900 })
    wait(2s)
    tab.click("Review and save")
    expect tab.is_visible("900 t, opening at $10.00 a ton")
    tab.click("Save schedule")
    expect sale.schedule_of(sale.ann) == as_saved(anns_steps)
    expect not tab.screen().contains("on hold")
  })
}

test "someone who can't leave a schedule isn't offered one" {
  play(() => {
    sale = ready_sale()
    sale.ann.send(Server.entries.withdraw(sale.id))
    if each(false, true) { sale.start() }
    for client in [copy sale.ann, copy sale.office] {
      tab = screen_of(client, sale)
      expect not tab.is_visible("Leave a schedule")
      tab.visit("/auctions/{sale.id}/schedule")
      expect tab.has_text(css(".empty"), "You can't leave a schedule in this auction now.")
    }
  })
}
