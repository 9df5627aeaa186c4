// Nobody else learns anything of a schedule, except through the answers that it gives.
import calls { Seen }
import test_tabs
import server/scenarios { Reply, TestClient, anonymous, checkpoint, wait }
import server/two_worlds
import ../share/terms { Terms }
import ../share/units { Dollars, Price }
import ./auctions
import ./entries
import ./helpers/readings { answers, pry }
import ./helpers/sales { Sale, admit_all, limestone, ready_sale, sale_between }
import ./helpers/sample_steps { bos_steps, cys_steps, steps_of }
import ./helpers/screens { screen_of }
import ./helpers/users { id_of, joined }
import ./main { play }
import ./schedules

with scenarios

fn save_anns(sale: Sale, last_price: Dollars) -> Reply {
  steps = steps_of([(800, 10.50), (700, 11), (500, last_price)])
  sale.ann.post_call(Server.schedules.save(sale.id, Seen.of(limestone), steps))
}

// Plays the three rounds that the usual schedules lead to.
fn play_out(sale: Sale, outsiders: [TestClient]) {
  sale.save(sale.bo, bos_steps)
  sale.save(sale.cy, cys_steps)
  pry(sale, outsiders)
  for round in 1..=3 {
    if round == 1 { sale.start() } else { sale.open(round, Price(Dollars(9 + round))) }
    pry(sale, outsiders)
    sale.close(round)
    pry(sale, outsiders)
  }
}

test "a step that's never passed stays hidden, from start to finish" {
  set_time_limit(5m)
  two_worlds.run(play, worlds => {
    sale = ready_sale()
    outsiders = [copy sale.office, copy sale.bo, copy sale.cy, joined("di"), anonymous()]
    _ = worlds.secretly_either(
      owner: sale.ann,
      outsiders: outsiders,
      () => save_anns(sale, 13),
      () => save_anns(sale, 99),
    )
    play_out(sale, outsiders)
  })
}

// two_worlds doesn't compare mail.
test "the others' mail doesn't depend on a step that's never passed" {
  play(() => {
    one = ready_sale()
    var mails = List<List<Text>>()
    for (sale, last_price) in [(sale_between(one.ann, one.bo, one.cy), 99), (one, 13)] {
      since = checkpoint()
      expect save_anns(sale, Dollars(last_price)).status() == 200
      play_out(sale, [])
      wait(20s)
      mails.push(["admin", "bo", "cy"].flat_map(name => {
        since.outgoing_calls("MAIL {name}@").map(mail => mail.body.replace(sale.id, ""))
      }))
    }

    expect mails[0] == mails[1] and mails[0].size == 2
  })
}

test "before round 1, nobody can tell who has a schedule, even by putting it on hold" {
  set_time_limit(5m)
  two_worlds.run(play, worlds => {
    sale = ready_sale()
    outsiders = [copy sale.office, copy sale.bo, copy sale.cy, joined("di"), anonymous()]
    _ = worlds.secretly(owner: sale.ann, outsiders: outsiders, () => save_anns(sale, 13))
    pry(sale, outsiders)
    sale.change_terms(Terms { ..limestone, supply: 900 })
    _ = sale.office.send(Server.auctions.add(limestone))  // Its id mustn't count the mail.
    ann_id = id_of(sale.office, "ann")
    sale.office.send(Server.entries.decline(sale.id, ann_id, Seen.of(:admitted(none))))
    admit_all(sale.office, sale.id)
    pry(sale, outsiders)
    sale.start()
  })
}

test "a schedule that's saved while the start is being confirmed doesn't hold it up"
    with test_tabs {
  play(() => {
    sale = ready_sale()
    tab = screen_of(sale.office, sale)
    tab.click("Open round 1 at $10.00")
    expect save_anns(sale, 13).status() == 200
    wait(each(0s, 2s))  // The page may not have heard yet.
    tab.click("Start")
    expect answers(sale) == [some(800), none, none]
  })
}
