// Auctions that schedules bid in, against figures that were worked out by hand.
import calls { Seen }
import tasks
import server/scenarios { checkpoint, kill, start, wait }
import ../share/lots { total_cost }
import ./entries
import ./helpers/mailboxes { mail_counts }
import ./helpers/readings { answers, desk_of, figures_of, winnings }
import ./helpers/sales { admit_all, change_limit, limestone, ready_sale, started_sale }
import ./helpers/sample_steps { anns_steps, bos_steps, cys_steps, steps_of }
import ./helpers/users { id_of }
import ./main { play }
import ./rounds
import ./schedules

with scenarios

fn restart() {
  kill()
  start([])
}

test "schedules bid from start to finish, for buyers who never come back" {
  play(() => {
    sale = ready_sale()
    sale.cy.send(Server.entries.withdraw(sale.id))
    sale.cy.send(Server.entries.enter(sale.id))
    since = checkpoint()
    sale.save_usual_schedules()  // Cy is still waiting.
    admit_all(sale.office, sale.id)
    restart()
    sale.start()
    expect answers(sale) == [800, 600, 300] and mail_counts(since) == [0, 0, 0]
    sale.close(1)
    sale.open(2, 11)
    expect answers(sale) == [700, 500, 200] and mail_counts(since) == [0, 0, 0]
    sale.close(2)
    restart()
    sale.open(3, 12)
    expect answers(sale) == [500, 400, 0] and mail_counts(since) == [0, 0, 0]
    sale.close(3)

    expect winnings(sale) == [
      "100 at 10.00, 200 at 11.00, 40 left at 11.00, 200 at 12.00",
      "100 at 11.00, 20 left at 11.00, 300 at 12.00",
      "40 left at 11.00",
    ]
    expect desk_of(sale).bidders.map(it => total_cost(it.lots)) == [6_040, 4_920, 440]
    expect mail_counts(since) == [1, 1, 1]
    expect since.outgoing_calls("MAIL").all(mail => mail.contains("Limestone has finished"))
  })
}

test "an offer is lowered to the buyer's limit, and raised to what they've secured" {
  play(() => {
    sale = ready_sale()
    sale.save(sale.ann, steps_of([(900, 10), (50, 20)]))
    change_limit(sale.office, sale.id, id_of(sale.office, "ann"), none, 700)
    sale.save(sale.bo, steps_of([(600, 20)]))
    sale.save(sale.cy, steps_of([(200, 20)]))
    sale.start()
    expect answers(sale) == [700, 600, 200]
    sale.close(1)
    sale.open(2, 11)
    expect answers(sale) == [200, 600, 200]
    sale.close(2)
    expect desk_of(sale).round.stage is :finished
    expect winnings(sale) == ["200 at 10.00", "100 at 10.00, 500 at 11.00", "200 at 11.00"]
  })
}

test "an offer is lowered to the supply" {
  play(() => {
    sale = ready_sale()
    sale.save(sale.ann, steps_of([(10_000_000, 10)]))
    sale.start()
    expect answers(sale) == [some(1_000), none, none]
  })
}

test "a buyer corrects an answer up or down, and their schedule carries on in the next round" {
  play(() => {
    sale = ready_sale()
    sale.save_usual_schedules()
    sale.start()
    sale.close(1)
    sale.open(2, 11)
    sale.ann.send(Server.rounds.answer(sale.id, 2, 450))
    sale.bo.send(Server.rounds.answer(sale.id, 2, 600))
    sale.office.send(Server.rounds.extend(sale.id, 2, 5))  // This leaves the corrections alone.
    sale.close(2)
    sale.open(3, 12)
    expect answers(sale) == [450, 400, 0]
    sale.close(3)
    expect winnings(sale) == [
      "100 at 10.00, 100 at 11.00, 250 at 12.00",
      "350 at 11.00, 75 left at 11.00, 50 at 12.00",
      "75 left at 11.00",
    ]
  })
}

test "a schedule that's saved midway answers only where there's time, and no answer is in" {
  play(() => {
    sale = started_sale()
    sale.ann.send(Server.rounds.answer(sale.id, 1, 800, 20))
    sale.bo.send(Server.rounds.answer(sale.id, 1, 600))
    sale.cy.send(Server.rounds.answer(sale.id, 1, 300))
    sale.close(1)
    sale.open(2, 11)

    sale.save(sale.ann, anns_steps)
    expect sale.ann.send(Server.rounds.answer(sale.id, 2, 700, 15)) fails e
      and e.message == "You have a schedule, so you can't leave a standing price too."
    expect figures_of(sale.ann, sale.id).standing_price is none
    sale.save(sale.bo, bos_steps)
    sale.bo.send(Server.schedules.remove(sale.id))
    wait(10m)
    sale.save(sale.cy, cys_steps)
    expect answers(sale) == [some(800), some(500), none]

    since = checkpoint()
    sale.office.send(Server.rounds.extend(sale.id, 2, 5))
    expect answers(sale) == [800, 500, 200] and mail_counts(since) == [0, 0, 0]
    sale.close(2)
    sale.open(3, 12)
    expect answers(sale) == [some(500), none, some(0)] and mail_counts(since) == [0, 1, 0]
    expect desk_of(sale).bidders.map(it => it.response.name) == ["answered", "awaited", "answered"]
    sale.bo.send(Server.rounds.answer(sale.id, 3, 400, 15))
  })
}

test "a schedule that's saved as a round opens answers it, whichever comes first" {
  play(() => {
    sale = started_sale()
    sale.play_round(1, 800, 600, 300)
    replies = simulate(only: [], () => tasks.map_index(3, i => match i {
      0 => sale.ann.post_call(Server.schedules.save(sale.id, Seen.of(limestone), anns_steps))
      1 => sale.office.post_call(Server.rounds.open(sale.id, 2, 11, 10))
      else => sale.bo.post_call(Server.schedules.save(sale.id, Seen.of(limestone), bos_steps))
    }))

    expect replies.all(reply => reply.status() == 200)
    expect answers(sale) == [some(700), some(500), none]
  })
}
