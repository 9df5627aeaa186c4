// The example in README.md, press by press. Change the two together.
import test_tabs { BrowserTab, open_tab }
import server/scenarios { checkpoint, wait }
import ./helpers/mailboxes { mailed_code }
import ./helpers/screens { price_field, rows, tons_field }
import ./helpers/users { sign_in_by_form }
import ./main { play }

fn register(company: Str) -> BrowserTab {
  (tab, since) = (open_tab("/", browser: company), checkpoint())
  tab.click("Create an account")
  tab.type("Email", "{company.lower_ascii()}@example.com")
  tab.type("Company", company)
  tab.type("Password", "choose-a-password")
  tab.click("Join")
  tab.type("Code", mailed_code(company, since))
  tab.click("Join")
  tab
}

test "the README's auction ends with the tons that it shows" with scenarios, test_tabs {
  set_time_limit(2m)
  play(() => {
    desk = open_tab("/")
    sign_in_by_form(desk, "admin", "a-password")
    desk.click("New auction")
    desk.type("Title", "Limestone")
    desk.type("Tons for sale", "1000")
    desk.type("Opening price ($ a ton)", "10")
    desk.click("Publish")

    var buyers = List<BrowserTab>()
    for company in ["Ann", "Bo", "Cy"] {
      tab = register(company)
      tab.click("Limestone")
      tab.click("Ask to take part")
      buyers.push(tab)
    }

    wait(2s)
    for company in ["Ann", "Bo", "Cy"] { desk.click("Admit {company}") }
    desk.click("Open round 1 at $10.00")
    desk.click("Start")
    for (round, price, asked) in [
      (1, 10, [800, 600, 300]),
      (2, 11, [700, 500, 200]),
      (3, 12, [500, 400, 0]),
    ] {
      if round > 1 {
        desk.type(price_field, "{price}")
        desk.click("Open round {round}")
        desk.click("Announce")
      }

      wait(2s)
      for i, tab in buyers {
        tab.type(tons_field, "{asked[i]}")
        tab.click("Answer at ${price}.00")
      }

      wait(2s)
      desk.click("Close round {round}")
    }

    wait(2s)
    expect rows(buyers[0], 4) == [
      "Round 1 | $10.00 | 100 t | $1,000.00",
      "Round 2 | $11.00 | 200 t | $2,200.00",
      "Remainder | $11.00 | 40 t | $440.00",
      "Round 3 | $12.00 | 200 t | $2,400.00",
    ]
    expect rows(buyers[1], 4) == [
      "Round 2 | $11.00 | 100 t | $1,100.00",
      "Remainder | $11.00 | 20 t | $220.00",
      "Round 3 | $12.00 | 300 t | $3,600.00",
    ]
    expect rows(buyers[2], 4) == ["Remainder | $11.00 | 40 t | $440.00"]
    desk.click("Sales")
    expect rows(desk, 5).size == 8
  })
}
