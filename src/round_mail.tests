import server/scenarios { checkpoint, kill, set_peer, start, wait }
import ../share/terms { Terms }
import ./helpers/mailboxes { last_mail, mail_counts }
import ./helpers/readings { figures_of }
import ./helpers/sales { limestone, ready_sale, started_sale }
import ./main { play }
import ./people
import ./rounds

test "buyers are mailed when a round needs their answer, and when it's all over" with scenarios {
  play(() => {
    // A title can't add a header to the mail, or keep it from being sent.
    sale = ready_sale(Terms { ..limestone, title: each("Limestone", "Grès\nBcc: x@example.com") })
    since = checkpoint()
    sale.start()
    expect mail_counts(since) == [1, 1, 1]
    text = last_mail("ann", since)
    expect text.contains("The price is $10.00 a ton, and you have 10 minutes to answer.")
    expect text.contains("https://app.example/auctions/{sale.id}")

    // Bo leaves a standing price and Cy drops out, so only Ann has to answer round 2.
    sale.ann.send(Server.rounds.answer(sale.id, 1, 800))
    sale.bo.send(Server.rounds.answer(sale.id, 1, 600, 20))
    sale.cy.send(Server.rounds.answer(sale.id, 1, 0))
    sale.close(1)
    sale.open(2, 11)
    expect mail_counts(since) == [2, 1, 1]

    sale.play_round(2, 400, 600, 0)
    expect mail_counts(since) == [3, 2, 2] and since.outgoing_calls("MAIL x@").is_empty()
  })
}

test "a buyer whose account is disabled isn't mailed" with scenarios {
  play(() => {
    sale = ready_sale()
    bo = sale.office.send(Server.people.list()).first_where(it => it.name == "bo")
      else panic("he has joined")
    sale.office.send(Server.people.set_disabled(bo.id, true))
    since = checkpoint()
    sale.start()
    expect mail_counts(since) == [1, 0, 1]
  })
}

test "the mail warns that a buyer who doesn't answer may still be sold more" with scenarios {
  play(() => {
    sale = started_sale()
    sale.play_round(1, 800, 600, 300)
    since = checkpoint()
    sale.open(2, 11)
    sale.bo.send(Server.rounds.answer(sale.id, 2, 500))
    wait(10m)
    text = last_mail("ann", since)
    sale.close(2)

    // Ann had secured 100 t. Cuts of 700, 100 and 300 share 400 t.
    expect figures_of(sale.ann, sale.id).lots.map(lot => lot.tons) == [100, 254]
    expect text.contains("you may still be sold some or all of the tons you give up, at $10.00")
  })
}

test "a buyer whose mail missed the deadline is mailed when the round gets more time"
    with scenarios {
  play(() => {
    (sale, since) = (ready_sale(), checkpoint())
    set_peer("smtp", :down)
    sale.start()
    sale.bo.send(Server.rounds.answer(sale.id, 1, 600))
    wait(30m)
    set_peer("smtp", :ok)
    sale.office.send(Server.rounds.extend(sale.id, 1, 60))
    expect mail_counts(since) == [1, 0, 1]
    text = last_mail("ann", since)
    expect text.contains("you have 60 minutes to answer.")
  })
}

test "after any outage, more time gets each awaited buyer a mail before it runs out"
    with scenarios {
  play(() => {
    (sale, since) = (ready_sale(), checkpoint())
    (outage, delay, is_server_down) = (each(1m, 9m, 11m, 2h), each(0s, 15m), each(false, true))
    set_peer("smtp", :down)
    sale.start()
    wait(10s)
    if is_server_down { kill() }
    wait(outage)
    set_peer("smtp", :ok)
    if is_server_down { start([]) }
    wait(delay)

    sale.office.send(Server.rounds.extend(sale.id, 1, 5))
    wait(4m)
    expect mail_counts(since).all(count => count >= 1)
  })
}
