import calls { Edit }
import server/scenarios { anonymous, wait }
import ./auctions
import ./entries
import ./helpers/sales { Sale, limestone, lineup, ready_sale, started_sale }
import ./helpers/users { joined }
import ./main { play }

with scenarios

test "round 1 doesn't open with no buyers, or before the time that buyers were told" {
  play(() => {
    sale = ready_sale(Terms { ..limestone, starts: Clock.now() + 1h })
    expect sale.start() fails e and e.message.contains("Buyers were told a later start.")
    empty_id = sale.office.send(Server.auctions.add(limestone))
    expect Sale { ..sale, id: empty_id }.start() fails e
      and e.message == "Admit at least one buyer first."
    wait(1h)
    sale.start()
  })
}

test "round 1 doesn't open if a buyer has withdrawn since the auctioneer looked" {
  play(() => {
    sale = ready_sale()
    seen = Seen.of(lineup(sale.office, sale.id))
    sale.cy.send(Server.entries.withdraw(sale.id))
    expect sale.office.send(Server.rounds.start(sale.id, seen, 10)) fails e
      and e.message.contains("The terms or the buyers have just changed.")
  })
}

test "once round 1 has opened, the terms and the buyers are fixed" {
  play(() => {
    sale = ready_sale()
    (id, office, seen) = (copy sale.id, copy sale.office, lineup(sale.office, sale.id))
    sale.start()
    fixed = "Bidding has started, so the terms and the buyers can't change."
    fewer_tons = Edit.of(limestone, Terms { ..limestone, supply: 1 })
    expect office.send(Server.auctions.update(id, fewer_tons)) fails e and e.message == fixed
    for (client, call) in [
      (copy office, Server.auctions.delete(id, Seen.of(limestone))),
      (copy office, Server.entries.decline(id, seen.admitted[0].0, Seen.of(:admitted(none)))),
      (copy office, Server.rounds.start(id, Seen.of(seen), 10)),
      (copy sale.ann, Server.entries.withdraw(id)),
      (joined("di"), Server.entries.enter(id)),
    ] {
      expect client.send(call) fails e and e.message == fixed
    }
  })
}

test "only its admitted buyers can answer, and only an auctioneer can move it on" {
  play(() => {
    (sale, waiting) = (ready_sale(), joined("di"))
    waiting.send(Server.entries.enter(sale.id))
    answer = Server.rounds.answer(sale.id, 1, 500)
    expect sale.ann.send(answer) fails e and e.message == "Bidding hasn't started."
    sale.start()
    expect anonymous().send(answer) fails e and e.kind is :signed_out
    for outsider in [waiting, joined("ed"), copy sale.office] {
      expect outsider.send(answer) fails e and e.message == "You aren't a buyer in this auction."
    }

    for call in [
      Server.rounds.close(sale.id, 1),
      Server.rounds.extend(sale.id, 1, 5),
      Server.rounds.open(sale.id, 2, 11, 10),
    ] {
      expect sale.ann.send(call) fails e and e.kind is :forbidden
    }
  })
}

test "a quantity that's sent for an earlier round is refused" {
  play(() => {
    sale = started_sale()
    sale.play_round(1, 800, 600, 500)
    sale.open(2, 11)
    expect sale.ann.send(Server.rounds.answer(sale.id, 1, 700)) fails e
      and e.message == "Round 1 has closed, so that quantity wasn't taken."
  })
}

test "a late answer is refused, until the auctioneer gives more time" {
  play(() => {
    sale = started_sale()
    answer = Server.rounds.answer(sale.id, 1, 500)
    wait(1h)
    expect sale.ann.send(answer) fails e and e.message.starts_with("Time is up for round 1")
    sale.office.send(Server.rounds.extend(sale.id, 1, 5))
    wait(4m)
    sale.ann.send(answer)
    expect sale.close(1) fails e and e.message.contains("they still have time")
    wait(1m)
    sale.close(1)
  })
}

test "more time is added to a deadline that hasn't passed" {
  play(() => {
    sale = started_sale()
    sale.office.send(Server.rounds.extend(sale.id, 1, 5))
    wait(14m)
    sale.ann.send(Server.rounds.answer(sale.id, 1, 500))
    wait(1m)
    expect sale.ann.send(Server.rounds.answer(sale.id, 1, 500)) fails e
      and e.message.starts_with("Time is up")
  })
}
