// What puts a schedule on hold, and what follows from that.
import calls { Edit, Seen }
import tasks
import test_tabs { css }
import server/scenarios { checkpoint, kill, set_peer, start, wait }
import ../share/terms { Terms }
import ./auctions
import ./entries
import ./helpers/mailboxes { last_mail, mail_counts }
import ./helpers/readings { answers }
import ./helpers/sales { Sale, admit_all, limestone, ready_sale, sale_between }
import ./helpers/sample_steps { anns_steps, bos_steps, cys_steps }
import ./helpers/users { id_of, joined }
import ./main { play }
import ./rounds
import ./schedules

with scenarios

const wet = Terms { ..limestone, description: "It's wet." }

// Whether Ann's, Bo's and Cy's schedules are on hold.
fn holds(sale: Sale) -> List<Bool?> {
  sale.buyers().map(buyer => sale.schedule_of(buyer)?.is_on_hold)
}

test "a schedule stays on hold, and answers nothing, until its buyer saves it again" {
  play(() => {
    (sale, di) = (ready_sale(), joined("di"))
    sale.save_usual_schedules()
    (starts, since) = (Clock.now() + 5m, checkpoint())
    sale.change_terms(Terms { ..limestone, starts })
    expect holds(sale) == [false, false, false] and mail_counts(since) == [0, 0, 0]
    sale.change_terms(Terms { ..wet, starts })
    sale.change_terms(Terms { ..limestone, starts })
    expect holds(sale) == [true, true, true] and mail_counts(since) == [1, 1, 1]

    sale.save(sale.ann, anns_steps)
    expect sale.bo.send(
      Server.schedules.save(sale.id, Seen.of(Terms { ..wet, starts }), bos_steps)
    ) fails e and e.message.starts_with("The terms have just changed.")
    sale.save(sale.cy, cys_steps)
    sale.office.send(
      Server.entries.decline(sale.id, id_of(sale.office, "cy"), Seen.of(:admitted(none)))
    )
    admit_all(sale.office, sale.id)
    expect holds(sale) == [false, true, true]

    di.send(Server.entries.enter(sale.id))
    sale.save(di, cys_steps)
    di.send(Server.entries.withdraw(sale.id))
    di.send(Server.entries.enter(sale.id))
    expect sale.schedule_of(di) is none

    wait(5m)
    sale.start()
    expect answers(sale) == [some(800), none, none] and mail_counts(since) == [1, 2, 2]
    sale.save(sale.bo, bos_steps)
    sale.office.send(Server.rounds.extend(sale.id, 1, 5))
    expect answers(sale) == [some(800), some(600), none]

    // Nor does answering in person take it off hold.
    sale.play_to(:in_round_two)
    expect answers(sale) == [some(700), some(500), none]
    expect sale.cy.send(Server.rounds.answer(sale.id, 2, 200, 20)) fails e
      and e.message.starts_with("You have a schedule")
  })
}

test "each term but the start time puts schedules on hold, in that auction alone" {
  play(() => {
    sale = ready_sale()
    other = sale_between(sale.ann, sale.bo, sale.cy)
    other.save_usual_schedules()
    sale.save(sale.bo, bos_steps)
    terms = each(
      limestone,
      wet,
      Terms { ..limestone, title: "Granite" },
      Terms { ..limestone, supply: 1_001 },
      Terms { ..limestone, opening_price: 9.99 },
      Terms { ..limestone, shows_total_demand: true },
    )
    sale.change_terms(terms)
    expect holds(sale) == [none, some(terms != limestone), none]
    expect holds(other) == [false, false, false]
  })
}

test "a save that races new terms is refused or put on hold" {
  play(() => {
    sale = ready_sale()
    replies = simulate(only: [], () => tasks.map_index(2, i => {
      if i == 0 {
        sale.ann.post_call(Server.schedules.save(sale.id, Seen.of(limestone), anns_steps))
      } else {
        sale.office.post_call(Server.auctions.update(sale.id, Edit.of(limestone, wet)))
      }
    }))

    expect replies[1].status() == 200
    expect holds(sale)[0] == if replies[0].status() == 200 { some(true) } else { none }
  })
}

test "only a buyer whose schedule the new terms put on hold is mailed, and without its figures" {
  play(() => {
    sale = ready_sale()
    sale.save(sale.ann, anns_steps)
    sale.save(sale.cy, cys_steps)
    since = checkpoint()
    cy_id = id_of(sale.office, "cy")
    sale.office.send(Server.entries.decline(sale.id, cy_id, Seen.of(:admitted(none))))
    sale.change_terms(wet)
    expect mail_counts(since) == [1, 0, 0]
    expect since.outgoing_calls("MAIL ann@")[0].contains("Your schedule for Limestone is on hold")
    expect last_mail("ann", since).lines() == [
      "The auctioneer has changed the terms, so your schedule won't answer for you until you save it again. Look the terms over here:",
      "",
      "https://app.example/auctions/{sale.id}",
    ]

    sale.save(sale.ann, anns_steps)
    sale.change_terms(limestone)
    expect mail_counts(since) == [2, 0, 0]
  })
}

test "the mail outlasts an outage and a restart, unless the hold doesn't" {
  play(() => {
    sale = ready_sale()
    sale.save_usual_schedules()
    set_peer("smtp", :down)
    sale.change_terms(wet)
    sale.save(sale.bo, bos_steps)
    sale.cy.send(Server.schedules.remove(sale.id))
    wait(1m)
    kill()
    since = checkpoint()
    set_peer("smtp", :ok)
    start([])
    wait(1m)
    expect mail_counts(since) == [1, 0, 0]
  })
}

test "the form for the terms always warns of the hold, and its start time alone holds nothing"
    with test_tabs {
  play(() => {
    sale = ready_sale(Terms { ..limestone, description: " Grade 2.\r\nCollect in June.\n" })
    has_schedule = each(false, true)
    if has_schedule { sale.save(sale.ann, anns_steps) }
    tab = sale.office.open_tab("/auctions/{sale.id}/terms")
    expect tab.has_text(css(".alert"), "puts any buyers' schedules on hold")
    tab.type("Starts", "2027-04-01T10:00")
    tab.click("Save")
    expect tab.address() == "/auctions/{sale.id}"
    expect holds(sale)[0] == if has_schedule { some(false) } else { none }
  })
}
