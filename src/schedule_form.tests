// Whose steps the schedule's form has, when the saved schedule changes while it's open.
import test_server { every_time }
import test_tabs { BrowserTab, css }
import server/scenarios { wait }
import ./main { play }
import ./rounds { Sale, ready_sale }
import ./schedule_screen { type_step }
import ./schedules { anns_steps, as_saved }
import ./steps { steps_of }

with scenarios, test_tabs

fn anns_form(sale: Sale) -> BrowserTab { sale.ann.open_tab("/auctions/{sale.id}/schedule") }

// Each step's tons and price, as its fields have them.
fn fields(tab: BrowserTab) -> List<(Text, Text)> {
  List.filled_by(tab.count(css(".step-row:has(input)")), i => {
    (tab.value("Step {i + 1}: tons"), tab.value("Step {i + 1}: price"))
  })
}

test "a step that's saved on the phone doesn't join one that was typed on the laptop" {
  play(() => {
    sale = ready_sale()
    laptop = anns_form(sale)
    type_step(laptop, 1, "300", "12")
    sale.save(sale.ann, steps_of([(900, 11)]))
    wait(1m)
    expect fields(laptop) == [("300", "12")]
    if each(false, true) { laptop.reload() }
    expect fields(laptop) == [("300", "12")]
    laptop.click("Save schedule")
    expect sale.schedule_of(sale.ann) == as_saved(steps_of([(300, 12)]))

    sale.start()
    for rival in [copy sale.bo, copy sale.cy] { rival.send(Server.rounds.answer(sale.id, 1, 50)) }
    sale.office.send(Server.rounds.close(sale.id, 1))
    wait(2s)
    expect laptop.is_visible("You won 300 t for $3,000.00.")
  })
}

test "a removed step doesn't come back when the phone changes it, unless she cancels" {
  play(() => {
    sale = ready_sale()
    sale.save(sale.ann, anns_steps)
    laptop = anns_form(sale)
    laptop.click("Remove step 3")
    from_phone = steps_of([(800, 10.50), (700, 11), (500, 14)])
    sale.save(sale.ann, from_phone)
    wait(2s)
    if each(false, true) { laptop.reload() }
    expect fields(laptop) == [("800", "10.50"), ("700", "11.00")]
    if each(true, false) {
      laptop.click("Save schedule")
      expect sale.schedule_of(sale.ann) == as_saved(anns_steps[..2])
    } else {
      laptop.click("Cancel")
      expect sale.schedule_of(sale.ann) == as_saved(from_phone)
      laptop.click("Edit schedule")
      expect fields(laptop) == [("800", "10.50"), ("700", "11.00"), ("500", "14.00")]
    }
  })
}

test "a step isn't doubled while the replies to its save are lost" {
  play(() => {
    sale = ready_sale()
    tab = anns_form(sale)
    type_step(tab, 1, "300", "12")
    tab.set_network(:lost_reply(every_time))
    tab.click("Save schedule")
    for _ in 0..12 {
      wait(5s)
      expect fields(tab) == [("300", "12")]
    }

    tab.set_network(:ok)
    if each(false, true) { tab.reload() }
    for _ in 0..2 {
      wait(2s)
      if not tab.is_visible("Save schedule") { break }
      expect fields(tab).size == 1
      tab.click("Save schedule")
      expect tab.count(css(".field-error")) == 0
    }

    expect tab.address() == "/auctions/{sale.id}"
    expect sale.schedule_of(sale.ann) == as_saved(steps_of([(300, 12)]))
  })
}
