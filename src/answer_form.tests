// What the answer's fields have, when the saved answer changes while they're on the screen.
import random
import test_server { every_time }
import test_tabs
import server/scenarios { wait }
import ../share/units { Price, Tons }
import ./helpers/readings { desk_of, figures_of }
import ./helpers/sales { Sale, started_sale, usual_sale }
import ./helpers/sample_steps { anns_steps }
import ./helpers/screens { answer_fields, screen_of, standing_field, tons_field }
import ./main { play }
import ./rounds
import ./schedules

with scenarios, test_tabs

fn saved_answer(sale: Sale) -> (Tons?, Price?) {
  figures = figures_of(sale.ann, sale.id)
  (figures.answer, figures.standing_price)
}

// Answers round 2, and gives her laptop time to hear of it.
fn answer_by_phone(sale: Sale, tons: Tons, standing_price: Price?) {
  sale.ann.send(Server.rounds.answer(sale.id, 2, tons, standing_price))
  wait(2s)
}

test "a standing price that's cleared on the phone doesn't come back from the laptop" {
  play(() => {
    sale = usual_sale(:in_round_two)
    laptop = screen_of(sale.ann, sale)
    laptop.type(standing_field, "20")
    laptop.click("Answer at $11.00")
    answer_by_phone(sale, 800, none)
    expect answer_fields(laptop) == ("800", "")
    laptop.type(tons_field, "700")
    laptop.click("Change answer")
    expect saved_answer(sale) == (some(700), none)

    sale.bo.send(Server.rounds.answer(sale.id, 2, 500))
    sale.cy.send(Server.rounds.answer(sale.id, 2, 200))
    sale.close(2)
    sale.open(3, 12)
    expect desk_of(sale).bidders[0].response is :awaited
  })
}

test "each field follows the phone, unless it has an edit that she hasn't sent" {
  play(() => {
    sale = usual_sale(:in_round_two)
    laptop = screen_of(sale.ann, sale)
    laptop.click("Answer at $11.00")
    answer_by_phone(sale, 750, 15)
    expect answer_fields(laptop) == ("750", "15.00")
    laptop.type(tons_field, "700")
    answer_by_phone(sale, 740, 16)
    expect answer_fields(laptop) == ("700", "16.00")
    laptop.click("Change answer")
    expect saved_answer(sale) == (some(700), some(16))
  })
}

test "a schedule that's saved elsewhere leaves her unsent tons, and no hidden price is sent" {
  play(() => {
    sale = usual_sale(:in_round_two)
    laptop = screen_of(sale.ann, sale)
    laptop.type(tons_field, "650")
    laptop.type(standing_field, each("20", "2o"))
    sale.save(sale.ann, anns_steps)
    wait(3s)
    expect laptop.value(tons_field) == "650" and not laptop.is_visible(standing_field)
    laptop.click("Change answer")
    expect saved_answer(sale) == (some(650), none)
  })
}

test "the fields go on following after a schedule has come and gone" {
  play(() => {
    sale = usual_sale(:in_round_two)
    answer_by_phone(sale, 800, 20)
    laptop = screen_of(sale.ann, sale)
    sale.save(sale.ann, anns_steps)
    wait(2s)
    sale.ann.send(Server.schedules.remove(sale.id))
    wait(2s)
    expect answer_fields(laptop) == ("800", "")
    answer_by_phone(sale, 750, 15)
    expect answer_fields(laptop) == ("750", "15.00")
  })
}

test "an edit whose replies were lost doesn't outlast a later change on the phone" {
  play(() => {
    sale = usual_sale(:in_round_two)
    laptop = screen_of(sale.ann, sale)
    laptop.type(standing_field, "20")
    laptop.set_network(:lost_reply(every_time))
    laptop.click("Answer at $11.00")
    wait(each(5s, 1m))
    answer_by_phone(sale, 800, none)
    laptop.set_network(:ok)
    wait(20s)
    expect answer_fields(laptop) == ("800", "")
    laptop.reload()
    expect answer_fields(laptop) == ("800", "") and saved_answer(sale) == (some(800), none)
  })
}

test "a reload keeps an unsent edit, and doesn't bring back one that was sent" {
  play(() => {
    sale = usual_sale(:in_round_two)
    laptop = screen_of(sale.ann, sale)
    laptop.type(standing_field, "20")
    laptop.click("Answer at $11.00")
    laptop.type(each(tons_field, "Slide to choose tons"), "700")
    answer_by_phone(sale, 800, none)
    laptop.reload()
    expect answer_fields(laptop) == ("700", "")
  })
}

test "a screen that hasn't heard of a change sends what it shows" {
  play(() => {
    sale = usual_sale(:in_round_two)
    answer_by_phone(sale, 800, 20)
    laptop = screen_of(sale.ann, sale)
    laptop.set_network(:offline)
    answer_by_phone(sale, 800, none)
    laptop.type(tons_field, "700")
    expect answer_fields(laptop) == ("700", "20.00")
    laptop.click("Change answer")
    laptop.set_network(:ok)
    wait(20s)
    expect saved_answer(sale) == (some(700), some(20)) and answer_fields(laptop) == ("700", "20.00")
  })
}

test "an edit that she hasn't sent doesn't carry over to the next round" {
  play(() => {
    sale = started_sale()
    sale.play_round(1, 800, 600, 0)
    sale.open(2, 11)
    laptop = screen_of(sale.ann, sale)
    laptop.type(tons_field, "650")
    laptop.type(standing_field, "20")
    answer_by_phone(sale, 700, none)
    sale.bo.send(Server.rounds.answer(sale.id, 2, 600))
    sale.close(2)
    wait(each(0s, 2s))  // The laptop may not hear of the close before round 3 opens.
    sale.open(3, 12)
    wait(2s)
    expect laptop.is_visible("Answer at $12.00") and answer_fields(laptop) == ("700", "")
    laptop.reload()
    expect answer_fields(laptop) == ("700", "")
  })
}

// ## Any order of events

// A field has what she typed for as long as that's unsent and differs from what's saved.
data FieldModel { saved: Text, unsent: Text? = none }

fn FieldModel.shown(self) -> Text { @unsent else @saved }

fn FieldModel.enter(edit self, text: Text) {
  @unsent = if text == @saved { none } else { some(copy text) }
}

fn FieldModel.hear(edit self, saved: Text) {
  @saved = saved
  if @unsent == saved { @unsent = none }
}

fn saved_texts(sale: Sale) -> (Text, Text) {
  (tons, standing_price) = saved_answer(sale)
  ("{tons else 800}", standing_price.map(it => "{it}") else "")
}

test "the form shows what's saved or her unsent edits, and sends what it shows" (seed: u32) {
  set_time_limit(2m)
  play(() => {
    // Ann secures nothing, so her screen has no table, and this needs no Chromium.
    sale = started_sale()
    sale.play_round(1, 800, 600, 600)
    sale.open(2, 11)
    tab = screen_of(sale.ann, sale)
    var rng = random.new(seed)
    var tons = FieldModel { saved: "800" }, standing = FieldModel { saved: "" }
    prices: List<Price?> = [none, some(15), some(20)]
    for _ in 0..24 {
      match rng.below(6) {
        0 => {
          tons.enter(["700", "750", "800", "801", "7oo", ""][rng.below(6)])
          tab.type(tons_field, tons.shown())
        }
        1 => {
          standing.enter(["", "15.00", "20.00", "10.00", "2o"][rng.below(5)])
          tab.type(standing_field, standing.shown())
        }
        2 | 3 => answer_by_phone(sale, 700 + 50 * rng.below(3), prices[rng.below(3)])
        else => {
          (before, shown) = (saved_texts(sale), answer_fields(tab))
          tab.press_in(tons_field, "enter")
          is_valid = shown is ("700" | "750" | "800", "" | "15.00" | "20.00")
          expect saved_texts(sale) == if is_valid { shown } else { before }
          if is_valid { (tons.unsent, standing.unsent) = (none, none) }
        }
      }

      wait(2s)
      saved = saved_texts(sale)
      tons.hear(saved.0)
      standing.hear(saved.1)
      expect answer_fields(tab) == (tons.shown(), standing.shown())
    }
  })
}
