// An auctioneer stops an auction between rounds.
import tasks
import test_tabs { css }
import server/scenarios { TestClient, checkpoint, kill, start, wait }
import ../share/terms { Terms }
import ../share/units { Price }
import ./helpers/mailboxes { last_mail, mail_counts }
import ./helpers/readings { desk_of, figures_of, sales_sheet, winnings }
import ./helpers/sales { Sale, limestone, ready_sale, started_sale, usual_sale }
import ./helpers/screens { screen_of, stats }
import ./helpers/users { id_of, joined }
import ./main { play }
import ./people
import ./rooms
import ./rounds

with scenarios, test_tabs

test "an auction whose demand doesn't fit at the highest price can be ended" {
  play(() => {
    sale = started_sale(Terms { ..limestone, supply: 100 })
    sale.play_round(1, 70, 70, 0)
    sale.open(2, 10_000)
    sale.play_round(2, 60, 60, 0)
    tab = screen_of(sale.office, sale)
    tab.click("Stop the auction")
    tab.click("Stop")
    expect winnings(sale) == ["30 at 10.00, 10 at 10000.00", "30 at 10.00, 10 at 10000.00", ""]
    expect tab.has_text(css(".controls"), "20 t unsold")
  })
}

// Two of these come to more than the supply, so demand never fits.
type LargeBid = Int where 501 <= it <= 1_000
type FewRounds = List<(Price, LargeBid, LargeBid)> where 1 <= it.size <= 4

test "after any rounds, the auctioneer can end it, and everyone keeps what they had" (
  drawn: FewRounds,
) {
  play(() => {
    rounds = drawn.sorted()
    sale = started_sale(Terms { ..limestone, opening_price: rounds[0].0 })
    for i, (price, ann, bo) in rounds {
      (hers, his) = (figures_of(sale.ann, sale.id), figures_of(sale.bo, sale.id))
      if i > 0 and price == hers.round.price { continue }
      round = hers.history.size + 1
      if i > 0 { sale.open(round, price) }
      sale.play_round(round, min(ann, hers.demand), min(bo, his.demand), 100)
    }

    secured = winnings(sale)
    tab = screen_of(sale.office, sale)
    tab.click("Stop the auction")
    tab.click("Stop")
    expect sale.office.send(Server.rooms.one(sale.id)).phase == :finished
    expect winnings(sale) == secured
  })
}

test "a stop sells just the secured tons, tells every buyer, and is the end" {
  play(() => {
    sale = usual_sale(:after_round_two)
    wait(20s)
    since = checkpoint()
    sale.office.send(Server.rounds.stop(sale.id, 2))
    expect mail_counts(since) == [1, 1, 1]
    expect last_mail("cy", since).contains("The auction is over.")
    kill()
    start([])

    expect sale.open(3, 12) fails e and e.message == "The auction has finished."
    expect sale.office.send(Server.rounds.stop(sale.id, 2)) fails e
      and e.message == "The auction has finished."
    for round in [2, 3] {
      expect sale.ann.send(Server.rounds.answer(sale.id, round, 700)) fails e and e.kind is :invalid
    }

    expect winnings(sale) == ["100 at 10.00, 200 at 11.00", "100 at 11.00", ""]
    expect sales_sheet(sale.office, sale) == [
      "ann,1,Secured,100,10.00,1000.00,ann@example.com",
      "ann,2,Secured,200,11.00,2200.00,ann@example.com",
      "bo,2,Secured,100,11.00,1100.00,bo@example.com",
    ]
  })
}

// Returns why the stop was refused, which has to leave the auction as it was.
fn refusal(sale: Sale, caller: TestClient, round: Int) -> Text {
  before = sale.office.send(Server.rooms.one(sale.id))
  caller.send(Server.rounds.stop(sale.id, round)) catch e {
    expect sale.office.send(Server.rooms.one(sale.id)) == before
    return e.message
  }

  panic("it was stopped")
}

test "a stop is refused before round 1, from a buyer, in an open round and from an old screen" {
  play(() => {
    sale = ready_sale()
    expect refusal(sale, sale.office, 0) == "Bidding hasn't started."
    sale.start()
    sale.play_round(1, 800, 600, 300)
    expect refusal(sale, sale.ann, 1) == "You don't have permission to do that."

    sale.open(2, 11)
    sale.answer_all(2, 700, 500, 200)
    for delay in [0s, 11m] {
      wait(delay)
      for round in [1, 2] {
        expect refusal(sale, sale.office, round) == "Round 2 is open, and has to be closed first."
      }
    }

    sale.close(2)
    expect refusal(sale, sale.office, 1)
      == "The latest round is round 2. Look it over, and try again."
  })
}

test "a buyer who is made an auctioneer can't stop the auction, and gets People once it's stopped" {
  play(() => {
    sale = usual_sale(:after_round_two)
    sale.office.send(Server.people.set_role(id_of(sale.office, "bo"), :auctioneer))
    expect refusal(sale, sale.bo, 2) == "You entered this auction as a buyer, so you can't run it."
    expect sale.bo.send(Server.people.list()) fails e and e.kind is :forbidden
    sale.office.send(Server.rounds.stop(sale.id, 2))
    expect sale.bo.send(Server.people.list()).size == 4
  })
}

test "if a stop races the next round, just one of them happens" {
  play(() => {
    sale = usual_sale(:after_round_two)
    moves = [Server.rounds.stop(sale.id, 2), Server.rounds.open(sale.id, 3, 12, 10)]
    replies = simulate(only: [], () => tasks.map_index(2, i => sale.office.post_call(moves[i])))
    (statuses, round) = (replies.map(reply => reply.status()), desk_of(sale).round)
    expect if round.is_stopped {
      statuses == [200, 400] and round.number == 2
    } else {
      statuses == [400, 200] and round.number == 3
    }
  })
}

// ## The screens

test "the auctioneer confirms the stop, and each person then sees what's theirs to see" {
  play(() => {
    (sale, di) = (usual_sale(:after_round_two), joined("di"))
    desk = screen_of(sale.office, sale)
    desk.click("Stop the auction")
    expect desk.has_text(css("dialog"), "after round 2, with 400 t sold and 600 t unsold.")
    expect desk.has_text(css("dialog"), "It can't be undone.")
    desk.click("Cancel")
    expect desk_of(sale).round.stage == :between_rounds
    desk.click("Stop the auction")
    desk.click("Stop")
    expect desk.is_visible("Stopped after round 2") and not desk.is_visible("Stop the auction")
    expect stats(desk) == ["400 t", "600 t", "$4,300.00", "$10.75"]
    expect desk.texts(css(".controls p"))
      == ["Each buyer keeps what they had secured, which leaves 600 t unsold."]

    for (buyer, outcome) in [
      (copy sale.ann, "You won 300 t for $3,200.00."),
      (copy sale.bo, "You won 100 t for $1,100.00."),
      (copy sale.cy, "You didn't win any stone in this auction."),
    ] {
      tab = screen_of(buyer, sale)
      expect tab.is_visible("Stopped after round 2") and tab.is_visible(outcome)
      expect not tab.screen().lower_ascii().contains("unsold")
    }

    outsider = screen_of(di, sale)
    expect outsider.has_text(css(".empty"), "This auction has finished.")
    expect not outsider.screen().lower_ascii().contains("stopped")
    for client in [copy sale.office, copy sale.ann, di] {
      expect client.open_tab("/").texts(css("main h2")) == ["Finished"]
    }
  })
}

test "a stop isn't taken if another round has closed while it was being confirmed" {
  play(() => {
    sale = started_sale()
    sale.play_round(1, 800, 600, 300)
    tab = screen_of(sale.office, sale)
    tab.click("Stop the auction")
    sale.open(2, 11)
    has_heard = each(false, true)
    if has_heard { wait(2s) }
    sale.play_round(2, 700, 500, 200)
    wait(each(0s, 2s))
    if has_heard {
      expect tab.screen().contains("This page changed before you could answer")
    } else {
      tab.click("Stop")
      expect tab.screen().contains("The latest round is round 2.")
    }

    expect desk_of(sale).round.stage == :between_rounds
  })
}
