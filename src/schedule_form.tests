// Whose steps the schedule's form has, when the saved schedule changes while it's open.
import random
import test_server { every_time }
import test_tabs { BrowserTab, css }
import server/scenarios { wait }
import ../share/units { Dollars }
import ./helpers/sales { Sale, ready_sale }
import ./helpers/sample_steps { anns_steps, as_saved, steps_of }
import ./helpers/screens { schedule_form_of, screen_of, step_fields, type_step }
import ./main { play }
import ./rounds
import ./schedules
import ./steps { SentStep, to_schedule }

with scenarios, test_tabs

test "a step that's saved on the phone doesn't join one that was typed on the laptop" {
  play(() => {
    sale = ready_sale()
    laptop = schedule_form_of(sale.ann, sale)
    type_step(laptop, 1, "300", "12")
    sale.save(sale.ann, steps_of([(900, 11)]))
    wait(1m)
    expect step_fields(laptop) == [("300", "12")]
    if each(false, true) { laptop.reload() }
    expect step_fields(laptop) == [("300", "12")]
    laptop.click("Save schedule")
    expect sale.schedule_of(sale.ann) == as_saved(steps_of([(300, 12)]))

    sale.start()
    for rival in [copy sale.bo, copy sale.cy] { rival.send(Server.rounds.answer(sale.id, 1, 50)) }
    sale.close(1)
    wait(2s)
    expect laptop.is_visible("You won 300 t for $3,000.00.")
  })
}

test "a removed step doesn't come back when the phone changes it, unless she cancels" {
  play(() => {
    sale = ready_sale()
    sale.save(sale.ann, anns_steps)
    laptop = schedule_form_of(sale.ann, sale)
    laptop.click("Remove step 3")
    from_phone = steps_of([(800, 10.50), (700, 11), (500, 14)])
    sale.save(sale.ann, from_phone)
    wait(2s)
    if each(false, true) { laptop.reload() }
    expect step_fields(laptop) == [("800", "10.50"), ("700", "11.00")]
    if each(true, false) {
      laptop.click("Save schedule")
      expect sale.schedule_of(sale.ann) == as_saved(anns_steps[..2])
    } else {
      laptop.click("Cancel")
      expect sale.schedule_of(sale.ann) == as_saved(from_phone)
      laptop.click("Edit schedule")
      expect step_fields(laptop) == [("800", "10.50"), ("700", "11.00"), ("500", "14.00")]
    }
  })
}

test "a step isn't doubled while the replies to its save are lost" {
  play(() => {
    sale = ready_sale()
    tab = schedule_form_of(sale.ann, sale)
    type_step(tab, 1, "300", "12")
    tab.set_network(:lost_reply(every_time))
    tab.click("Save schedule")
    for _ in 0..12 {
      wait(5s)
      expect step_fields(tab) == [("300", "12")]
    }

    tab.set_network(:ok)
    if each(false, true) { tab.reload() }
    for _ in 0..2 {
      wait(2s)
      if not tab.is_visible("Save schedule") { break }
      expect step_fields(tab).size == 1
      tab.click("Save schedule")
      expect tab.count(css(".field-error")) == 0
    }

    expect tab.address() == "/auctions/{sale.id}"
    expect sale.schedule_of(sale.ann) == as_saved(steps_of([(300, 12)]))
  })
}

test "the first key makes the steps her own, and she types on in the same field" {
  play(() => {
    sale = ready_sale()
    sale.save(sale.ann, steps_of([(80, 11)]))
    tab = schedule_form_of(sale.ann, sale)
    tab.press_in("Step 1: tons", "end")
    tab.press("5")
    sale.save(sale.ann, anns_steps)
    wait(2s)
    tab.press("x")
    expect step_fields(tab) == [("805x", "11.00")]
  })
}

test "two tabs on one device each keep and save their own steps" {
  play(() => {
    sale = ready_sale()
    (first, second) = (schedule_form_of(sale.ann, sale), schedule_form_of(sale.ann, sale))
    type_step(first, 1, "300", "12")
    type_step(second, 1, "900", "11")
    second.click("Save schedule")
    expect sale.schedule_of(sale.ann) == as_saved(steps_of([(900, 11)]))
    first.reload()
    first.click("Save schedule")
    expect sale.schedule_of(sale.ann) == as_saved(steps_of([(300, 12)]))
  })
}

test "a step that's left blank stops the save" {
  play(() => {
    sale = ready_sale()
    tab = schedule_form_of(sale.ann, sale)
    (price, reason) = each(("", "This is required."), (" ", "Fill in every step."))
    type_step(tab, 1, "300", price)
    tab.click("Save schedule")
    expect tab.has_text(css(".schedule-form"), reason) and sale.schedule_of(sale.ann) is none
  })
}

// What a released page stored on Ann's device, once she had removed step 1 and added another.
const unsaved_steps: Str = embed "samples/unsaved_steps.json"

test "steps that an earlier release left unsaved on a device still open" {
  play(() => {
    sale = ready_sale()
    sale.save(sale.ann, anns_steps)
    tab = screen_of(sale.ann, sale)
    key = "stet-draft/9bbc500e-0ed0-4122-92dc-017f5541ee7c"
    tab.store(:unsent, key, unsaved_steps.replace("AUCTION", sale.id))
    tab.visit("/auctions/{sale.id}/schedule")
    expect step_fields(tab) == [("700", "11.00"), ("500", "13.00"), ("100", "20")]
    tab.click("Save schedule")
    expect sale.schedule_of(sale.ann) == as_saved(steps_of([(700, 11), (500, 13), (100, 20)]))
  })
}

// ## Any order of events

// The form has her own steps once she has changed anything, and until then the saved ones.
data Model { saved: List<SentStep> = [], own: List<(Text, Text)>? = none }

fn Model.shown(self) -> List<(Text, Text)> {
  if @own is some(own) { return own }
  if @saved.is_empty() { return [("", "")] }
  @saved.map(step => ("{step.tons}", "{step.price}"))
}

// These share some of their steps and prices, as a merge would need.
const phones_schedules: List<List<SentStep>> = [
  anns_steps,
  steps_of([(900, 11)]),
  steps_of([(800, 10.50), (700, 11), (500, 14)]),
  steps_of([(850, 10.50), (500, 13)]),
]

fn change_form(tab: BrowserTab, edit model: Model, edit rng: random.Rng) {
  var steps = model.shown()
  i = rng.below(steps.size)
  (tons, price) = ("{950 - 150 * i - rng.below(9)}", "{10 + i}.{rng.below(9)}5")
  match rng.below(5) {
    0 => {
      tab.click("Add a step before step {i + 1}")
      steps.insert(i, ("", ""))
    }
    1 if steps.size > 1 => {
      tab.click("Remove step {i + 1}")
      _ = steps.remove(i)
    }
    2 => {  // A change counts even if she takes it back.
      tab.type("Step {i + 1}: tons", "1")
      tab.type("Step {i + 1}: tons", steps[i].0)
    }
    3 => {
      tab.click("Add a step")
      tab.click("Remove step {steps.size + 1}")
    }
    else => {
      type_step(tab, i + 1, tons, price)
      steps[i] = (tons, price)
    }
  }

  model.own = steps
}

// Steps that are blank or out of order are refused, and stay in the form.
fn press_save(tab: BrowserTab, edit model: Model) {
  shown = model.shown()
  tab.click("Save schedule")
  sent = shown.filter_map(((tons, price)) => {
    some(SentStep { tons: try tons.to_int(), price: try Dollars.read(price) })
  })

  if sent.size < shown.size { return }
  _ = to_schedule(sent, 10) catch _ { return }
  model = Model { saved: sent }
  tab.click(css(".schedule a"))
}

fn expect_same(sale: Sale, tab: BrowserTab, model: Model) {
  wait(2s)
  expect step_fields(tab) == model.shown()
  stored = sale.schedule_of(sale.ann)?.steps else []
  expect stored.map(it => SentStep { tons: it.tons, price: it.price }) == model.saved
}

test "the form shows and saves just her steps, or if it's untouched the saved ones" (seed: u32) {
  set_time_limit(2m)
  play(() => {
    sale = ready_sale()
    var tab = schedule_form_of(sale.ann, sale), model = Model {}, rng = random.new(seed)
    for _ in 0..16 {
      match rng.below(14) {
        0..=3 => change_form(tab, edit model, edit rng)
        4..=6 => {
          model.saved = phones_schedules[rng.below(phones_schedules.size)]
          sale.save(sale.ann, model.saved)
        }
        7 => {
          sale.ann.send(Server.schedules.remove(sale.id))
          model.saved = []
        }
        8 | 9 => tab.reload()
        10 => {
          tab.close()
          tab = schedule_form_of(sale.ann, sale)
        }
        11 => {
          tab.click("Cancel")
          tab.click(css(".schedule a"))
          model.own = none
        }
        else => press_save(tab, edit model)
      }

      expect_same(sale, tab, model)
    }

    // Whatever has happened, one press saves any steps that are in order.
    if rng.below(2) == 0 { tab.reload() }
    in_order = List.filled_by(model.shown().size, i => ("{990 - i}", "{20 + i}"))
    for i, step in in_order { type_step(tab, i + 1, step.0, step.1) }
    model.own = in_order
    press_save(tab, edit model)
    expect model.own is none
    expect_same(sale, tab, model)
  })
}
