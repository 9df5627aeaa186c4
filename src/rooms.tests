// What each person is sent about an auction, whatever happens between them and the server.
import calls
import tasks
import server/scenarios { anonymous, kill, start }
import server/two_worlds
import ./entries
import ./helpers/readings { desk_of, figures_of }
import ./helpers/sales { limestone, lineup, ready_sale, started_sale }
import ./helpers/users { joined }
import ./main { play }
import ./people
import ./rounds

with scenarios

test "neither a rival nor the auctioneer can tell a buyer's open answer or standing price" {
  set_time_limit(5m)
  two_worlds.run(play, worlds => {
    sale = started_sale(Terms { ..limestone, shows_total_demand: true })
    sale.play_round(1, 800, 600, 500)  // This shows two_worlds how to close and open a round.
    sale.open(2, 11)
    outsiders = [copy sale.bo, copy sale.office, joined("di"), anonymous()]
    _ = worlds.secretly_either(
      owner: sale.ann,
      outsiders: outsiders,
      () => sale.ann.post_call(Server.rounds.answer(sale.id, 2, 0)),
      () => sale.ann.post_call(Server.rounds.answer(sale.id, 2, 777, 25)),
    )

    // These are all refused.
    for outsider in outsiders {
      _ = outsider.post_call(Server.rounds.answer(sale.id, 2, 601))
      _ = outsider.post_call(Server.rounds.close(sale.id, 2))
      _ = outsider.post_call(Server.rounds.open(sale.id, 3, 12, 10))
      _ = outsider.post_call(Server.rounds.stop(sale.id, 2))
    }
  })
}

test "a standing price stays hidden through the rounds that it answers" {
  set_time_limit(5m)
  two_worlds.run(play, worlds => {
    sale = started_sale(Terms { ..limestone, shows_total_demand: true })
    _ = worlds.secretly_either(
      owner: sale.ann,
      outsiders: [copy sale.bo, copy sale.office],
      () => sale.ann.post_call(Server.rounds.answer(sale.id, 1, 800, 12)),
      () => sale.ann.post_call(Server.rounds.answer(sale.id, 1, 800, 25)),
    )
    sale.cy.send(Server.rounds.answer(sale.id, 1, 0))
    for round in 1..=2 {
      sale.bo.send(Server.rounds.answer(sale.id, round, 600))
      sale.close(round)
      sale.open(round + 1, if round == 1 { 11 } else { 12 })
    }

    for outsider in [copy sale.bo, copy sale.office] {
      _ = outsider.post_call(Server.rounds.stop(sale.id, 3))
    }
  })
}

test "a buyer who has secured nothing can't tell what their rivals asked for in a closed round" {
  set_time_limit(5m)
  two_worlds.run(play, worlds => {
    (sale, di) = (ready_sale(), joined("di"))
    di.send(Server.entries.enter(sale.id))
    di.send(Server.entries.withdraw(sale.id))
    sale.start()
    sale.bo.send(Server.rounds.answer(sale.id, 1, 300))
    sale.cy.send(Server.rounds.answer(sale.id, 1, 600))
    _ = worlds.secretly_either(
      owner: sale.ann,
      outsiders: [copy sale.bo, di],
      () => sale.ann.post_call(Server.rounds.answer(sale.id, 1, 500)),
      () => sale.ann.post_call(Server.rounds.answer(sale.id, 1, 900)),
    )
    sale.close(1)
  })
}

test "buyers are sent the total demand only if the terms say so" {
  play(() => {
    shows_total_demand = each(false, true)
    sale = started_sale(Terms { ..limestone, shows_total_demand })
    sale.play_round(1, 800, 600, 500)
    expect figures_of(sale.bo, sale.id).total_demands
      == if shows_total_demand { [1_900] } else { [] }
    expect joined("di").send(Server.rooms.one(sale.id)).part == :left_out
  })
}

test "a buyer who is made an auctioneer midway still sees and does only what a buyer may" {
  play(() => {
    sale = started_sale()
    ann = desk_of(sale).bidders.first_where(it => it.name == "ann") else panic("she's there")
    sale.office.send(Server.people.set_role(ann.id, :auctioneer))
    sale.ann.send(Server.rounds.answer(sale.id, 1, 400))
    expect figures_of(sale.ann, sale.id).answer == 400
    expect sale.ann.send(Server.rounds.extend(sale.id, 1, 5)) fails e and e.kind is :forbidden
  })
}

test "buyers who answer at the same moment are all counted" {
  play(() => {
    sale = started_sale()
    buyers = sale.buyers()
    _ = simulate(only: [], () => {
      tasks.map_index(3, i => buyers[i].post_call(Server.rounds.answer(sale.id, 1, 400 + i)))
    })

    sale.close(1)
    expect desk_of(sale).total_demands == [1_203]
  })
}

test "a correction that races two closes is counted or refused, and the round closes once" {
  play(() => {
    sale = started_sale()
    sale.answer_all(1, 500, 500, 500)
    (correct, close) = (Server.rounds.answer(sale.id, 1, 900), Server.rounds.close(sale.id, 1))
    replies = simulate(only: [], () => tasks.map_index(3, i => {
      if i == 1 { sale.ann.post_call(correct) } else { sale.office.post_call(close) }
    }))

    was_taken = replies.map(reply => reply.status() == 200)
    expect was_taken[0] != was_taken[2]
    expect desk_of(sale).total_demands == [if was_taken[1] { 1_900 } else { 1_500 }]
  })
}

test "a buyer who withdraws as round 1 opens is either out, or told that they're in" {
  play(() => {
    sale = ready_sale()
    open = Server.rounds.start(sale.id, calls.Seen.of(lineup(sale.office, sale.id)), 10)
    replies = simulate(only: [], () => tasks.map_index(2, i => {
      if i == 0 {
        sale.office.post_call(open)
      } else {
        sale.cy.post_call(Server.entries.withdraw(sale.id))
      }
    }))

    has_withdrawn = replies[1].status() == 200
    expect (replies[0].status() == 200) != has_withdrawn
    if has_withdrawn { sale.start() }
    expect desk_of(sale).bidders.any(it => it.name == "cy") != has_withdrawn
  })
}

test "answers and secured tons outlast a restart" {
  play(() => {
    sale = started_sale()
    sale.play_round(1, 800, 500, 300)
    sale.open(2, 11)
    sale.ann.send(Server.rounds.answer(sale.id, 2, 700))
    before = figures_of(sale.ann, sale.id)
    kill()
    start([])
    expect figures_of(sale.ann, sale.id) == before
      and before.secured == 200
      and before.answer == 700
  })
}

test "a round closes once, even if the server crashes or its disk fails" {
  play(() => {
    sale = started_sale()
    sale.answer_all(1, 800, 500, 0)
    same_call = sale.office.with_header("idempotency-key", "close-1")
    _ = simulate(() => same_call.post_call(Server.rounds.close(sale.id, 1)))
    same_call.send(Server.rounds.close(sale.id, 1))
    expect figures_of(sale.ann, sale.id).lots.map(lot => lot.tons) == [500]
  })
}
