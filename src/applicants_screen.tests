// The auctioneer can tell applicants apart on a narrow screen.
import calls { Edit, Seen }
import test_tabs { BrowserTab, css, in_row }
import server/scenarios { anonymous, as_user, checkpoint, last_as_reply, wait }
import ./account
import ./auctions
import ./entries { Limit }
import ./helpers/sales { admit_all, limestone, lineup }
import ./helpers/users { signed_in }
import ./main { play }
import ./rounds
import ./state { UserName }

with scenarios, test_tabs

fn apply_as(company: UserName, address: Text, id: Text) {
  since = checkpoint()
  _ = anonymous().post_call(Server.account.join(company, address, "a-password", none))
  wait(5s)
  code = Text(last_as_reply(since.outgoing_calls("MAIL {address}")).body.lines()[0])
  joining = anonymous().post_call(Server.account.join(company, address, "a-password", code))
  as_user("applicant").with_login(joining).send(Server.entries.enter(id))
}

// Nothing that matches is cut short or out past the window's side.
fn expect_whole(tab: BrowserTab, selector: Str, width: Int) {
  expect not tab.overflows_horizontally(css(selector))
  expect not tab.overflows_horizontally(css("html"))
  for box in tab.bounding_boxes(css(selector)) {
    expect box.x >= 0.0 and box.x + box.width <= F64(width)
  }
}

test "two applicants of the same name show their whole addresses on a phone" {
  play(() => {
    office = signed_in("admin")
    id = office.send(Server.auctions.add(limestone))
    (com, net) = ("accounts@northernroads.com", "accounts@northernroads.net")
    for address in [com, net] { apply_as("Northern Roads", address, id) }
    tab = office.open_tab("/auctions/{id}")
    width = each(320, 390, 430)
    tab.resize(width, 700)
    parts = ".applicants :is(small, .badge, button)"
    expect tab.texts(css(".applicants small")) == [com, net]
    expect_whole(tab, parts, width)

    tab.click(in_row(com, "Admit Northern Roads"))
    tab.click(in_row(com, "Limit Northern Roads"))
    tab.type("Most tons they may ask for", "500")
    tab.click("Save limit")
    expect_whole(tab, parts, width)

    tab.click(in_row(net, "Decline Northern Roads"))
    expect tab.texts(css(".applicants .badge")) == ["Admitted, up to 500 t", "Declined"]
    expect_whole(tab, parts, width)
  })
}

// Measures whatever shows the address, and the row's buttons.
fn expect_whole_at_any_width(tab: BrowserTab, address: Str, selector: Str) {
  for width in [320, 350, 390, 430, 600, 768, 960, 1280] {
    tab.resize(width, 900)
    wait(1s)
    expect tab.has_text(css(selector), address)
    expect_whole(tab, selector, width)
  }
}

test "every list of buyers shows a whole name and address, however long, at any width" {
  play(() => {
    office = signed_in("admin")
    id = office.send(Server.auctions.add(limestone))
    company: UserName = each(Text("Northern Roads"), "W".repeat(100))
    address = each(Text("accounts@northernroads.com"), "{"w".repeat(64)}@{"m".repeat(63)}.com")
    apply_as(company, address, id)
    tab = office.open_tab("/auctions/{id}")
    expect_whole_at_any_width(tab, address, ".list li, .list li *")

    admit_all(office, id)
    limit = Edit.of(Limit { tons: none }, Limit { tons: 10_000_000 })
    _ = office.send(Server.entries.set_limit(id, lineup(office, id).admitted[0].0, limit))
    expect_whole_at_any_width(tab, address, ".list li, .list li *")

    office.send(Server.rounds.start(id, Seen.of(lineup(office, id)), 10))
    expect_whole_at_any_width(tab, address, ".buyer")
    tab.visit("/people")
    expect_whole_at_any_width(tab, address, ".list li, .list li *")
  })
}
