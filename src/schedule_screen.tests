// What a buyer's screens say about their schedule.
import calls { Seen }
import test_tabs { BrowserTab, css }
import server/scenarios { wait }
import ./auctions { limestone }
import ./entries
import ./main { play }
import ./people { id_of }
import ./rooms { figures_of }
import ./rounds { Sale, ready_sale, started_sale }
import ./schedules { anns_steps, cys_steps }
import ./terms { Terms }

with scenarios, test_tabs

const anns_lines: List<Text> = ["800 t up to $10.50", "700 t up to $11.00", "500 t up to $13.00"]
const standing_field = "Stay in up to ($ a ton)"

fn anns_room(sale: Sale) -> BrowserTab { sale.ann.open_tab("/auctions/{sale.id}") }

fn status(tab: BrowserTab) -> Text {
  wait(2s)
  tab.texts(css(".schedule-status")).join("")
}

test "a buyer sees their steps and what follows the last, until after the finish" {
  play(() => {
    sale = ready_sale()
    sale.save(sale.ann, anns_steps)
    tab = anns_room(sale)
    expect tab.texts(css(".schedule li")) == anns_lines
    expect tab.has_text(
      css(".schedule"),
      "Above $13.00, it asks only for the tons that you've secured.",
    )
    expect tab.has_text(css(".schedule"), "you may still be sold some of the remainder")
    sale.start()
    sale.play_round(1, 800, 0, 0)
    expect status(tab) == "" and tab.texts(css(".schedule li")) == anns_lines
    expect tab.count(css(".schedule :is(a, button)")) == 0
  })
}

test "the screen says when the answer differs from the schedule's" {
  play(() => {
    sale = started_sale()
    sale.ann.send(Server.rounds.answer(sale.id, 1, 800, 20))
    for rival in [copy sale.bo, copy sale.cy] { rival.send(Server.rounds.answer(sale.id, 1, 450)) }
    sale.office.send(Server.rounds.close(sale.id, 1))
    sale.open(2, 11)
    tab = anns_room(sale)
    expect status(tab) == "" and tab.value(standing_field) == "20.00"

    sale.save(sale.ann, anns_steps)
    expect status(tab) == "Your answer differs from your schedule, which would give 700 t."
    expect tab.has_text(css(".controls"), "You've asked for 800 t.")
    expect not tab.is_visible(standing_field) and not tab.screen().contains("rounds yourself")
    tab.type("Tons you'd take in all", "700")
    tab.click("Change answer")
    expect status(tab) == "Your schedule gives this answer, and will answer later rounds."
    sale.play_round(2, 700, 450, 450)
    expect status(tab) == "Your schedule will answer the next round for you."
  })
}

test "a schedule that's saved too late says what more time would bring" {
  play(() => {
    sale = started_sale()
    wait(10m)
    sale.save(sale.ann, cys_steps)
    tab = anns_room(sale)
    expect status(tab) == "If there's more time, your schedule will ask for 300 t."
    sale.office.send(Server.rounds.extend(sale.id, 1, 5))
    wait(2s)
    expect tab.has_text(css(".controls"), "You've asked for 300 t.")
  })
}

test "a buyer removes their schedule, which leaves its answer" {
  play(() => {
    sale = started_sale()
    sale.save(sale.ann, anns_steps)
    tab = anns_room(sale)
    tab.click("Remove schedule")
    tab.click("Remove")
    expect sale.schedule_of(sale.ann) is none and figures_of(sale.ann, sale.id).answer == 800
    expect tab.is_visible(standing_field)
      and tab.is_visible("You'll answer any later rounds yourself.")
  })
}

test "the screen says that a schedule is on hold, before the start and after it" {
  play(() => {
    sale = ready_sale()
    sale.save(sale.ann, anns_steps)
    tab = anns_room(sale)
    expect not tab.screen().contains("on hold")
    if each(false, true) {
      ann_id = id_of(sale.office, "ann")
      sale.office.send(Server.entries.decline(sale.id, ann_id, Seen.of(:admitted(none))))
      wait(2s)
      expect tab.has_text(css(".schedule"), "on hold")
        and tab.count(css(".schedule :is(a, button)")) == 0
      sale.office.send(Server.entries.admit(sale.id, ann_id, Seen.of(:declined)))
    } else {
      sale.change_terms(Terms { ..limestone, supply: 900 })
    }

    wait(2s)
    expect tab.has_text(css(".schedule"), "It answers nothing until you save it again.")
    sale.start()
    expect status(tab) == "Your schedule is on hold, so it won't answer for you."
  })
}
