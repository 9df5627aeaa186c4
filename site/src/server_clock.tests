// A scene's browser always has the server's time, so these tests use a fake server.
import json
import test_server { TestRequest, TestResponse, text_response }
import test_tabs { css, open_tab, wait }

// It has one auction, whose first round is open until `deadline`.
type FakeQuarry {
  deadline: Moment = Moment.epoch(),
  device_lead: Duration = 0s,
  tells_time: Bool = true,
}

FakeQuarry is Server {
  fn handle(edit self, request: TestRequest) -> TestResponse? {
    match request.path {
      "/_calls/account/my_name" => reply(`"Ann"`)
      "/_calls/account/is_staff" => reply("false")
      "/_calls/rooms/one" => reply(room(@deadline))
      "/_calls/rooms/server_time" if @tells_time => reply("\"{Clock.now() - @device_lead}\"")
      "/_calls/live" => text_response(503, "").after(1h)
      else => none
    }
  }
}

fn reply(body: Str) -> TestResponse {
  TestResponse { ..text_response(200, body), headers: [("content-type", "application/json")] }
}

fn room(deadline: Moment) -> Text {
  terms = `{"title": "Limestone", "supply": 1000, "opening_price": 10}`
  round = json.fill(`{"number": 1, "price": 10, "deadline": ?, "stage": "open"}`, deadline)
  figures = `"demand": 1000, "secured": 0, "history": [], "lots": [], "total_demands": []`
  part = "\{\"bidding\": \{\"round\": {round}, {figures}, \"avoids_remainder\": false\}\}"
  "\{\"id\": \"one\", \"terms\": {terms}, \"phase\": \"under_way\", \"part\": {part}\}"
}

test "a buyer whose device is fast can answer, even if the page once failed to get the time"
    with test_tabs, Server = FakeQuarry { device_lead: 15m, tells_time: false } {
  Server.deadline = Clock.now() - 15m + 10m
  tab = open_tab("/auctions/one")
  wait(1m)
  Server.tells_time = true
  wait(1m)
  expect tab.is_visible("Answer at $10.00")
}

test "the countdown comes to agree with the server, however the device's clock is set or reset" (
  first_lead: i16,
  later_lead: i16,
  tells_time_at_first: Bool,
) with test_tabs, Server = FakeQuarry {} {
  set_time_limit(5m)
  Server.device_lead = 1s * first_lead
  Server.tells_time = tells_time_at_first
  Server.deadline = Clock.now() - 1s * later_lead + 10m
  tab = open_tab("/auctions/one")
  wait(5s)
  Server.device_lead = 1s * later_lead
  Server.tells_time = true
  wait(25s)
  expect tab.texts(css("[role=timer]"))[0] is "9:30 left" | "9:31 left"
}
