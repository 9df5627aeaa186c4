import test_tabs { css }
import server/scenarios { anonymous }
import ../share/lots { total_cost }
import ../share/units { Dollars }
import ./account { UserName }
import ./helpers/readings { bills, figures_of, sales_sheet }
import ./helpers/sales { buyer_names, sale_between, usual_sale }
import ./helpers/screens { rows, screen_of }
import ./helpers/users { joined }
import ./main { play }

test "an auctioneer downloads every sale, a buyer their own, and anyone else none" with scenarios {
  play(() => {
    sale = usual_sale(:in_round_two)
    sale.play_round(2, 700, 250, 0)

    // Cuts of 100, 350 and 300 share 50 tons.
    bos: List<Text> = [
      "bo,1,Remainder,24,10.00,240.00,bo@example.com",
      "bo,2,Secured,250,11.00,2750.00,bo@example.com",
    ]
    expect sales_sheet(sale.bo, sale) == bos
    expect sales_sheet(sale.office, sale) == [
      "ann,1,Remainder,6,10.00,60.00,ann@example.com",
      "ann,1,Secured,100,10.00,1000.00,ann@example.com",
      "ann,2,Secured,600,11.00,6600.00,ann@example.com",
      bos[0],
      bos[1],
      "cy,1,Remainder,20,10.00,200.00,cy@example.com",
    ]

    path = "/auctions/{sale.id}/sales.csv"
    expect joined("di").get(path).status() == 404 and anonymous().get(path).status() == 401
  })
}

test "the auctioneer can tell apart two buyers who registered under one name"
    with scenarios, test_tabs {
  play(() => {
    sale = sale_between(joined("ann", "Acme"), joined("bo", "Acme"), joined("cy"))
    sale.start()
    sale.play_round(1, 700, 200, 0)
    expect sales_sheet(sale.office, sale) == [
      "Acme,1,Secured,200,10.00,2000.00,bo@example.com",
      "Acme,1,Secured,700,10.00,7000.00,ann@example.com",
    ]

    tab = screen_of(sale.office, sale)
    tab.click(each("Buyers", "Sales", "Bids"))
    expect tab.has_text(css("tbody tr", showing: "ann@example.com"), "700 t")
    expect tab.has_text(css("tbody tr", showing: "bo@example.com"), "200 t")
  })
}

test "whatever buyers call themselves, the sheet bills each address for just its own tons" (
  one: UserName,
  other: UserName,
) with scenarios {
  play(() => {
    sale = sale_between(joined("ann", one), joined("bo", one), joined("cy", other))
    sale.start()
    sale.play_to(:in_round_two)
    sale.play_round(2, 700, 250, 0)

    var bills = Map<Text, Dollars>()
    sheet = sale.office.get("/auctions/{sale.id}/sales.csv").body
    var rows = csv.named_reader(sheet, ',')
    while rows.next() {
      cost = Dollars.read(rows.get("Cost (USD)") else "") else panic("it's a number")
      bills.get_or_insert(rows.get("Email") else "nobody", 0) += cost
    }

    expect bills.size == 3
    for i, buyer in sale.buyers() {
      expect bills.get("{buyer_names[i]}@example.com")
        == total_cost(figures_of(buyer, sale.id).lots)
    }
  })
}
