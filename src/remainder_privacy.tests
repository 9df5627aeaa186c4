// Nobody else learns whether a buyer would rather not have the remainder, except through the tons
// that are finally sold.
import server/scenarios { TestClient, anonymous, checkpoint, wait }
import server/two_worlds
import ./helpers/readings { pry }
import ./helpers/sales { Sale, ready_sale, sale_between, started_sale }
import ./helpers/users { joined }
import ./main { play }
import ./rounds

with scenarios

// Plays from round 1 until round 3 is about to close, with the outsiders prying at each stage.
fn play_to_the_last_close(sale: Sale, outsiders: [TestClient]) {
  pry(sale, outsiders)
  wait(20s)  // A round's mail goes only to those who are still awaited.
  sale.play_round(1, 800, 600, 300)
  pry(sale, outsiders)
  sale.open(2, 11)
  wait(20s)
  sale.play_round(2, 700, 500, 200)
  sale.open(3, 12)
  wait(20s)
  sale.answer_all(3, 500, 400, 0)
  for outsider in outsiders {
    _ = outsider.post_call(Server.rounds.set_avoids_remainder(sale.id, false))
  }

  pry(sale, outsiders)
}

fn tick_secretly(edit worlds: two_worlds.Worlds, sale: Sale) -> List<TestClient> {
  outsiders: List<TestClient> = [
    copy sale.office,
    copy sale.ann,
    copy sale.cy,
    joined("di"),
    anonymous(),
  ]
  _ = worlds.secretly(
    owner: sale.bo,
    outsiders: outsiders,
    () => sale.bo.post_call(Server.rounds.set_avoids_remainder(sale.id, true)),
  )
  outsiders
}

test "until the last round closes, nobody else can tell that a buyer has ticked the box" {
  set_time_limit(10m)
  two_worlds.run(play, worlds => {
    sale = started_sale()
    play_to_the_last_close(sale, tick_secretly(edit worlds, sale))
  })
}

test "a tick that moves no ton stays hidden after the finish" {
  set_time_limit(5m)
  two_worlds.run(play, worlds => {
    sale = started_sale()
    outsiders = tick_secretly(edit worlds, sale)
    sale.play_to(:in_round_two)
    sale.play_round(2, 300, 600, 0)  // Bo doesn't cut back.
    pry(sale, outsiders)
  })
}

// two_worlds doesn't compare mail.
test "nobody's mail depends on a tick" {
  play(() => {
    one = ready_sale()
    _ = joined("di")
    var mails = List<List<Text>>()
    for (sale, is_ticked) in [(sale_between(one.ann, one.bo, one.cy), true), (one, false)] {
      since = checkpoint()
      sale.start()
      if is_ticked { sale.tick(sale.bo) }
      play_to_the_last_close(sale, [])
      sale.close(3)
      wait(20s)
      mails.push(["admin", "ann", "bo", "cy", "di"].flat_map(name => {
        since.outgoing_calls("MAIL {name}@").map(mail => mail.body.replace(sale.id, ""))
      }))
    }

    expect mails[0] == mails[1] and mails[0].size == 12
  })
}
