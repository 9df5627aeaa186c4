// A buyer's tick box, "I'd rather not have any of the remainder".
import tasks
import server/scenarios { anonymous, wait }
import ../share/lots { total_tons }
import ../share/shown { BuyerFigures }
import ./entries
import ./helpers/readings { bills, desk_of, figures_of, sales_sheet, shares, ticks }
import ./helpers/sales { ready_sale, sale_between, started_sale, usual_sale }
import ./helpers/sample_steps { as_saved, bos_steps }
import ./helpers/users { joined }
import ./main { play }
import ./rounds
import ./schedules

with scenarios

test "a buyer's box starts unticked, and stays as they leave it, in that auction alone" {
  play(() => {
    sale = started_sale()
    other = sale_between(sale.ann, sale.bo, sale.cy)
    other.start()
    expect ticks(sale) == [false, false, false]
    sale.tick(sale.bo)
    sale.tick(sale.bo)  // A second tick doesn't undo the first.
    sale.play_round(1, 800, 600, 0)
    sale.tick(sale.cy)  // Cy has stopped bidding, but still has a seat.
    sale.open(2, 11)
    expect ticks(sale) == [false, true, true] and ticks(other) == [false, false, false]
    wait(10m)
    sale.tick(sale.bo, false)
    expect ticks(sale) == [false, false, true]
  })
}

test "ticking or clearing changes no answer, standing price or schedule" {
  play(() => {
    sale = started_sale()
    sale.ann.send(Server.rounds.answer(sale.id, 1, 800, 20))
    sale.save(sale.bo, bos_steps)
    for buyer in sale.buyers() {
      before = figures_of(buyer, sale.id)
      for avoids_remainder in [true, false] {
        sale.tick(buyer, avoids_remainder)
        expect figures_of(buyer, sale.id) == BuyerFigures { ..before, avoids_remainder }
        expect desk_of(sale).bidders.map(it => it.response.name)
          == ["answered", "answered", "awaited"]
      }
    }

    expect sale.schedule_of(sale.bo) == as_saved(bos_steps)
  })
}

test "ticking is refused before round 1, and from anyone who isn't bidding" {
  play(() => {
    (sale, left_out) = (ready_sale(), joined("di"))
    left_out.send(Server.entries.enter(sale.id))
    expect sale.tick(sale.ann) fails e and e.message == "Bidding hasn't started."
    sale.start()
    expect sale.tick(anonymous()) fails e and e.kind is :signed_out
    for outsider in [left_out, joined("ed"), copy sale.office] {
      expect sale.tick(outsider) fails e and e.message == "You aren't a buyer in this auction."
    }

    expect ticks(sale) == [false, false, false]
  })
}

test "ticking and clearing are refused once the auction has finished or been stopped" {
  play(() => {
    (sale, was_ticked) = (started_sale(), each(false, true))
    sale.tick(sale.ann, was_ticked)
    if each(false, true) {
      sale.play_round(1, 800, 600, 300)
      sale.office.send(Server.rounds.stop(sale.id, 1))
    } else {
      sale.play_round(1, 300, 300, 300)
    }

    for is_ticked in [true, false] {
      expect sale.tick(sale.ann, is_ticked) fails e and e.message == "The auction has finished."
    }

    expect ticks(sale) == [was_ticked, false, false]
  })
}

// ## Who gets the remainder

test "a buyer who ticks it before answering gets none, and has no row for it in the sales sheet" {
  play(() => {
    sale = started_sale()
    sale.tick(sale.bo)
    expect desk_of(sale).bidders[1].response is :awaited
    sale.play_to(:in_round_three)
    sale.play_round(3, 500, 400, 0)
    expect shares(sale) == [50, 0, 50] and bills(sale) == [6_150, 4_700, 550]
    sheet = sales_sheet(sale.office, sale)
    expect sheet.filter(line => line.contains("Remainder")) == [
      "ann,2,Remainder,50,11.00,550.00,ann@example.com",
      "cy,2,Remainder,50,11.00,550.00,cy@example.com",
    ]
  })
}

test "a box that's cleared before the last round closes counts for nothing" {
  play(() => {
    sale = started_sale()
    sale.tick(sale.bo)
    sale.play_to(:in_round_three)
    sale.answer_all(3, 500, 400, 0)
    sale.tick(sale.bo, false)
    sale.close(3)
    expect shares(sale) == [40, 20, 40] and bills(sale) == [6_040, 4_920, 440]
  })
}

test "a tick counts for a buyer who doesn't answer" {
  play(() => {
    sale = usual_sale(:in_round_two)
    sale.tick(sale.cy)
    sale.play_round(2, 700, 500, 200)
    sale.open(3, 12)
    sale.ann.send(Server.rounds.answer(sale.id, 3, 550))
    sale.bo.send(Server.rounds.answer(sale.id, 3, 400))
    wait(10m)
    sale.close(3)
    expect shares(sale) == [30, 20, 0]
  })
}

test "a tick counts for a schedule's answer, and outlasts removing and saving the schedule" {
  play(() => {
    sale = ready_sale()
    sale.save_usual_schedules()
    sale.start()
    sale.tick(sale.bo)
    sale.close(1)
    sale.open(2, 11)
    sale.bo.send(Server.schedules.remove(sale.id))
    sale.save(sale.bo, bos_steps)
    expect ticks(sale) == [false, true, false]
    sale.close(2)
    sale.open(3, 12)
    sale.close(3)
    expect shares(sale) == [50, 0, 50] and bills(sale) == [6_150, 4_700, 550]
  })
}

test "a tick changes nothing when demand fits in round 1" {
  play(() => {
    sale = started_sale()
    sale.tick(sale.bo)
    sale.play_round(1, 300, 300, 300)
    desk = desk_of(sale)
    expect desk.round.stage is :finished and bills(sale) == [3_000, 3_000, 3_000]
    expect desk.bidders.map(it => total_tons(it.lots)) == [300, 300, 300]
  })
}

test "those who ticked it are sold what the others' cuts can't cover, so that it's all sold" {
  play(() => {
    // Cuts of 300, 50 and 200 t share 150 t.
    (is_ticked, expected) = each(
      ([true, false, true], [60, 50, 40]),
      ([true, true, true], [81, 14, 55]),
      ([false, false, false], [81, 14, 55]),
    )
    sale = usual_sale(:in_round_three)
    for i, buyer in sale.buyers() { sale.tick(buyer, is_ticked[i]) }
    sale.play_round(3, 400, 450, 0)
    expect shares(sale) == expected
    expect desk_of(sale).bidders.sum(it => total_tons(it.lots)) == 1_000
  })
}

test "ticks that race the last close are each counted or refused" {
  play(() => {
    sale = usual_sale(:in_round_three)
    sale.answer_all(3, 500, 400, 0)
    tick = Server.rounds.set_avoids_remainder(sale.id, true)
    replies = simulate(only: [], () => tasks.map_index(3, i => match i {
      0 => sale.bo.post_call(tick)
      1 => sale.office.post_call(Server.rounds.close(sale.id, 3))
      else => sale.cy.post_call(tick)
    }))

    (bo, cy) = (replies[0].status() == 200, replies[2].status() == 200)
    expect replies[1].status() == 200 and ticks(sale) == [false, bo, cy]
    expect shares(sale) == match (bo, cy) {
      (false, false) => [40, 20, 40]
      (true, false) => [50, 0, 50]
      (false, true) => [66, 34, 0]
      (true, true) => [100, 0, 0]
    }
  })
}
