import server/scenarios { TestClient, anonymous }
import ./account { joined }
import ./main { play }
import ./rounds { started_sale }

fn lines_for(client: TestClient, path: Str) -> List<Text> {
  text = client.get(path).body
  text.replace("\"", "").lines()[1..].map(line => Text(line)).sorted()
}

test "an auctioneer downloads every sale, a buyer their own, and anyone else none" with scenarios {
  play(() => {
    sale = started_sale()
    sale.play_round(1, 800, 600, 300)
    sale.open(2, 11)
    sale.play_round(2, 700, 250, 0)
    path = "/auctions/{sale.id}/sales.csv"

    // Cuts of 100, 350 and 300 share 50 tons.
    bos: List<Text> = ["bo,1,Remainder,24,10.00,240.00", "bo,2,Secured,250,11.00,2750.00"]
    expect lines_for(sale.bo, path) == bos
    expect lines_for(sale.office, path) == [
      "ann,1,Remainder,6,10.00,60.00",
      "ann,1,Secured,100,10.00,1000.00",
      "ann,2,Secured,600,11.00,6600.00",
      bos[0],
      bos[1],
      "cy,1,Remainder,20,10.00,200.00",
    ]

    expect joined("di").get(path).status() == 404 and anonymous().get(path).status() == 401
  })
}
