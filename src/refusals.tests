// A call gets the same reply in two auctions that differ only in bids that its caller can't see.
// bid_privacy.stet proves that of its refusals, but can't see a panic or a guarded rule of the
// store.
import calls { Seen }
import server/scenarios
import ../share/units { Price, Tons }
import ./helpers/readings { desk_of }
import ./helpers/sales { Sale, limestone, sale_between, started_sale }
import ./helpers/sample_steps { anns_steps }
import ./main { play }
import ./rounds
import ./schedules

with scenarios

// Ann, Bo and Cy answer in round 1, all with the same standing price.
fn bid(sale: Sale, tons: [Tons], standing_price: Price?) {
  for i, buyer in sale.buyers() {
    buyer.send(Server.rounds.answer(sale.id, 1, tons[i], standing_price))
  }
}

test "a round opens whether or not its price is above every standing price" {
  play(() => {
    (sale, standing_price) = (started_sale(), Price(each(12, 25)))
    bid(sale, [800, 600, 300], standing_price)
    sale.close(1)
    reply = sale.office.post_call(Server.rounds.open(sale.id, 2, 13, 10))
    expect reply.status() == 200 and reply.body == "null"
    expect desk_of(sale).bidders.map(it => it.response.name)
      == List.filled(3, if standing_price == 12 { "awaited" } else { "answered" })
  })
}

type Probe =
  | answer
  | stop_standing
  | close
  | open
  | extend
  | stop
  | save_schedule
  | remove_schedule
  | tick

fn reply_to(probe: Probe, sale: Sale) -> (Int, Text) {
  reply = match probe {
    :answer => sale.ann.post_call(Server.rounds.answer(sale.id, 1, 500, 13))
    :stop_standing => sale.ann.post_call(Server.rounds.stop_standing(sale.id))
    :close => sale.office.post_call(Server.rounds.close(sale.id, 1))
    :open => sale.office.post_call(Server.rounds.open(sale.id, 2, 13, 10))
    :extend => sale.office.post_call(Server.rounds.extend(sale.id, 1, 5))
    :stop => sale.office.post_call(Server.rounds.stop(sale.id, 1))
    :save_schedule =>
      sale.ann.post_call(Server.schedules.save(sale.id, Seen.of(limestone), anns_steps))
    :remove_schedule => sale.ann.post_call(Server.schedules.remove(sale.id))
    :tick => sale.ann.post_call(Server.rounds.set_avoids_remainder(sale.id, true))
  }

  (reply.status(), reply.body)
}

test "no call's reply depends on the open answers, the standing prices or a rival's tick" {
  play(() => {
    one = started_sale()
    other = sale_between(one.ann, one.bo, one.cy)
    other.start()
    (probe, is_closed) = (Probe.all[each(0..Probe.all.size)], each(false, true))
    bid(one, [800, 600, 300], 12)
    bid(other, if is_closed { [800, 600, 300] } else { [100, 0, 0] }, each(none, Price.of(25)))
    other.tick(other.bo)
    if is_closed {
      one.close(1)
      other.close(1)
    }

    expect reply_to(probe, one) == reply_to(probe, other)
  })
}
