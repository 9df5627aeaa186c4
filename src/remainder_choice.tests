// A buyer's tick box, "I'd rather not have any of the remainder".
import server/scenarios { anonymous, wait }
import ./account { joined }
import ./entries
import ./figures { BuyerFigures }
import ./main { play }
import ./rooms { desk_of, figures_of }
import ./rounds { Sale, ready_sale, sale_between, started_sale }
import ./schedules { as_saved, bos_steps }

with scenarios

// Whether Ann, Bo and Cy have ticked it.
pub fn ticks(sale: Sale) -> List<Bool> {
  [copy sale.ann, copy sale.bo, copy sale.cy].map(it => figures_of(it, sale.id).avoids_remainder)
}

test "a buyer's box starts unticked, and stays as they leave it, in that auction alone" {
  play(() => {
    sale = started_sale()
    other = sale_between(sale.ann, sale.bo, sale.cy)
    other.start()
    expect ticks(sale) == [false, false, false]
    sale.tick(sale.bo)
    sale.tick(sale.bo)  // A second tick doesn't undo the first.
    sale.play_round(1, 800, 600, 0)
    sale.tick(sale.cy)  // Cy has stopped bidding, but still has a seat.
    sale.open(2, 11)
    expect ticks(sale) == [false, true, true] and ticks(other) == [false, false, false]
    wait(10m)
    sale.tick(sale.bo, false)
    expect ticks(sale) == [false, false, true]
  })
}

test "ticking or clearing changes no answer, standing price or schedule" {
  play(() => {
    sale = started_sale()
    sale.ann.send(Server.rounds.answer(sale.id, 1, 800, 20))
    sale.save(sale.bo, bos_steps)
    for buyer in [copy sale.ann, copy sale.bo, copy sale.cy] {
      before = figures_of(buyer, sale.id)
      for avoids_remainder in [true, false] {
        sale.tick(buyer, avoids_remainder)
        expect figures_of(buyer, sale.id) == BuyerFigures { ..before, avoids_remainder }
        expect desk_of(sale).bidders.map(it => it.response.name)
          == ["answered", "answered", "awaited"]
      }
    }

    expect sale.schedule_of(sale.bo) == as_saved(bos_steps)
  })
}

test "ticking is refused before round 1, and from anyone who isn't bidding" {
  play(() => {
    (sale, left_out) = (ready_sale(), joined("di"))
    left_out.send(Server.entries.enter(sale.id))
    expect sale.tick(sale.ann) fails e and e.message == "Bidding hasn't started."
    sale.start()
    expect sale.tick(anonymous()) fails e and e.kind is :signed_out
    for outsider in [left_out, joined("ed"), copy sale.office] {
      expect sale.tick(outsider) fails e and e.message == "You aren't a buyer in this auction."
    }

    expect ticks(sale) == [false, false, false]
  })
}

test "ticking and clearing are refused once the auction has finished or been stopped" {
  play(() => {
    (sale, was_ticked) = (started_sale(), each(false, true))
    sale.tick(sale.ann, was_ticked)
    if each(false, true) {
      sale.play_round(1, 800, 600, 300)
      sale.office.send(Server.rounds.stop(sale.id, 1))
    } else {
      sale.play_round(1, 300, 300, 300)
    }

    for is_ticked in [true, false] {
      expect sale.tick(sale.ann, is_ticked) fails e and e.message == "The auction has finished."
    }

    expect ticks(sale) == [was_ticked, false, false]
  })
}
