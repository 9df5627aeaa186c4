import server/scenarios { TestClient, anonymous, stored_rows }
import ./auctions
import ./entries
import ./helpers/sales { Sale, limestone, ready_sale }
import ./helpers/sample_steps { anns_steps, as_saved, cys_steps, staircase, steps_of }
import ./helpers/users { id_of, invited, joined }
import ./main { play }
import ./people
import ./rounds

with scenarios

test "a buyer saves, replaces and removes their schedule, in that auction alone" {
  play(() => {
    sale = ready_sale()
    other = Sale { ..sale, id: sale.office.send(Server.auctions.add(limestone)) }
    sale.ann.send(Server.entries.enter(other.id))
    other.save(sale.ann, cys_steps)
    if each(false, true) { sale.start() }
    for steps in [copy anns_steps, staircase(20)] {
      sale.save(sale.ann, steps)
      expect sale.schedule_of(sale.ann) == as_saved(steps)
    }

    expect sale.schedule_of(sale.bo) is none and sale.schedule_of(sale.office) is none
    sale.ann.send(Server.schedules.remove(sale.id))
    expect sale.schedule_of(sale.ann) is none and other.schedule_of(sale.ann) == as_saved(cys_steps)
  })
}

test "steps that are refused leave the schedule as it was" {
  play(() => {
    sale = ready_sale()
    sale.save(sale.ann, anns_steps)
    for (steps, start_of_reason) in [
      (steps_of([]), "A schedule needs at least one step."),
      (staircase(21), "Step 21 is too many."),
      (steps_of([(800, 11), (700, 11)]), "Step 2 needs a price above"),
      (steps_of([(700, 11), (700, 12)]), "Step 2 needs fewer tons"),
      (steps_of([(0, 11)]), "Step 1 needs whole tons"),
      (steps_of([(800, 10_000.01)]), "Step 1 needs a price from"),
      (steps_of([(800, 9.99)]), "Step 1 needs a price of at least $10.00"),
    ] {
      expect sale.save(sale.ann, steps) fails e and e.message.starts_with(start_of_reason)
      expect sale.schedule_of(sale.ann) == as_saved(anns_steps)
    }

    sale.start()
    sale.play_to(:in_round_two)
    expect sale.save(sale.ann, steps_of([(800, 10.99)])) fails e
      and e.message.starts_with("Step 1 needs a price of at least $11.00")
    expect sale.schedule_of(sale.ann) == as_saved(anns_steps)
    sale.save(sale.ann, steps_of([(800, 10), (700, 11)]))
  })
}

// Checks that `client` can neither save a schedule nor remove one.
fn expect_refused(client: TestClient, id: Str, reason: Str) {
  for call in [
    Server.schedules.save(id, Seen.of(limestone), anns_steps),
    Server.schedules.remove(id),
  ] {
    expect client.send(call) fails e and e.message == reason
  }
}

test "only a buyer who is waiting, admitted or bidding has a say over a schedule" {
  play(() => {
    (sale, (declined, declined_id)) = (ready_sale(), invited("di"))
    (id, stranger, waiting) = (copy sale.id, joined("ed"), joined("flo"))
    for buyer in [copy declined, copy waiting] { buyer.send(Server.entries.enter(id)) }
    sale.office.send(Server.entries.decline(id, declined_id, Seen.of(:waiting)))
    sale.save(waiting, cys_steps)
    expect anonymous().send(Server.schedules.save(id, Seen.of(limestone), anns_steps)) fails e
      and e.kind is :signed_out
    expect_refused(sale.office, id, "You haven't entered this auction.")
    expect_refused(stranger, id, "You haven't entered this auction.")
    expect_refused(declined, id, "The auctioneer has declined you.")

    sale.start()
    sale.save(sale.ann, anns_steps)
    is_stopped = each(false, true)
    sale.play_round(1, 800, if is_stopped { 600 } else { 0 }, 0)
    if is_stopped { sale.office.send(Server.rounds.stop(id, 1)) }
    for outsider in [copy sale.office, stranger, declined, waiting] {
      expect_refused(outsider, id, "You aren't a buyer in this auction.")
    }

    expect_refused(sale.ann, id, "The auction has finished.")
    expect sale.schedule_of(sale.ann) == as_saved(anns_steps)
  })
}

test "a buyer who is made an auctioneer can still leave a schedule where they had entered" {
  play(() => {
    sale = ready_sale()
    sale.office.send(Server.people.set_role(id_of(sale.office, "ann"), :auctioneer))
    sale.save(sale.ann, anns_steps)
  })
}

test "saving is refused from a screen whose terms are out of date, start time aside" {
  play(() => {
    sale = ready_sale()
    save = Server.schedules.save(sale.id, Seen.of(limestone), anns_steps)
    sale.change_terms(Terms { ..limestone, starts: Clock.now() + 1m })
    sale.ann.send(save)
    sale.change_terms(Terms { ..limestone, supply: 900 })
    if each(false, true) { sale.start() }
    expect sale.bo.send(save) fails e and e.message.starts_with("The terms have just changed.")
    expect sale.schedule_of(sale.bo) is none
  })
}

test "a schedule goes when its buyer withdraws, or its auction is deleted" {
  play(() => {
    sale = ready_sale()
    for buyer in [copy sale.ann, copy sale.bo] { sale.save(buyer, anns_steps) }
    sale.ann.send(Server.entries.withdraw(sale.id))
    sale.ann.send(Server.entries.enter(sale.id))
    expect sale.schedule_of(sale.ann) is none and stored_rows("schedules").size == 1
    sale.office.send(Server.auctions.delete(sale.id, Seen.of(limestone)))
    expect stored_rows("schedules").is_empty()
  })
}
