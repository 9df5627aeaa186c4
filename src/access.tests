import server/access_test { Customer }
import server/request_search
import server/scenarios { TestClient, anonymous }
import server/two_worlds
import ./auctions
import ./entries
import ./helpers/sales { admit_all, limestone, lineup }
import ./helpers/sample_steps { anns_steps, bos_steps }
import ./helpers/users { invited, joined, signed_in }
import ./main { play }
import ./people
import ./rounds
import ./schedules

// This fails if a user can see or change what's another's, or use what's only for staff. It finds
// each export by itself, and what's meant to be shared is listed here.
test "each route keeps users apart" with scenarios {
  set_time_limit(5m)
  access_test.run(play, set_up_users, [
    :shared("/_calls/account/join"),
    :shared("/_calls/reset/*"),
    :shared_reply("/_calls/listings/all"),
    // Any buyer may read an auction's terms, and ask to take part.
    :shared_input("/_calls/rooms/one", "id"),
    :shared_input("/_calls/entries/enter", "id"),
  ])
}

// A request that reaches a rule or a panic means that an export is missing a refusal.
test "no request breaks a rule" (seed: request_search.Seed) with scenarios {
  set_time_limit(10m)
  request_search.run(play, seed, set_up_users)
}

// The first test lets a `:shared` route send anything. This one plays a scene twice, changing only
// a secret, and fails if any route then sends an outsider something different. rooms.tests does
// the same for bids.
test "only staff can tell what a member's email address is" with scenarios {
  set_time_limit(5m)
  two_worlds.run(play, worlds => {
    (admin, (bo, _)) = (signed_in("admin"), invited("bo"))
    _ = worlds.secretly_either(
      owner: admin,
      outsiders: [bo, anonymous()],
      () => admin.post_call(Server.people.invite("Ann", "ann@example.com", :buyer)),
      () => admin.post_call(Server.people.invite("Ann", "amy@example.com", :buyer)),
    )
  })
}

const for_staff: List<Text> = [
  "/_calls/people/*", "/_calls/auctions/add", "/_calls/auctions/terms_to_edit",
  "/_calls/auctions/update", "/_calls/auctions/delete", "/_calls/entries/admit",
  "/_calls/entries/decline", "/_calls/entries/set_limit", "/_calls/rounds/start",
  "/_calls/rounds/open", "/_calls/rounds/close", "/_calls/rounds/extend", "/_calls/rounds/stop",
]

// List what a lower role may use after `except`, so that a route that's added later is refused too.
const only_for_admins = """
  /_calls/people/* except /_calls/people/list /_calls/people/invite /_calls/people/withdraw
  /_calls/people/set_disabled
  """

// This is called for each of two users, on one server. If the test can't make an export work, it
// prints a line to add here, and a release waits for that.
fn set_up_users(name: Str) -> Customer {
  (user, signed_out, admin) = (joined(name), joined("old-{name}"), signed_in("admin"))
  expect signed_out.post("/_calls/sign_out", "").status() == 204
  ((clerk, _), (leaver, leaver_id)) =
    (invited("clerk-{name}", :auctioneer), invited("left-{name}", :auctioneer))
  id = admin.send(Server.auctions.add(limestone))
  user.send(Server.entries.enter(id))
  user.send(Server.schedules.save(id, calls.Seen.of(limestone), anns_steps))
  dropped_id = admin.send(Server.auctions.add(limestone))
  user.send(Server.entries.enter(dropped_id))
  admin.send(Server.auctions.delete(dropped_id, calls.Seen.of(limestone)))
  (promoted, promoted_id) = invited("promoted-{name}")
  promoted.send(Server.entries.enter(id))
  admin.send(Server.people.set_role(promoted_id, :admin))
  rival = joined("rival-{name}")
  start_bidding(admin, user, rival)
  Customer {
    // The search only replays the calls of those listed, and can't get to round 2 without a rival.
    // rooms.tests checks that rivals are kept apart.
    people: [user, rival],
    staff: [copy admin, copy clerk],  // They may see every user's data.
    staff_only: for_staff,
    refused: [
      (signed_out, "/_calls/account/my_name"),
      (clerk, only_for_admins),
      (promoted, "/_calls/people/*"),
    ],
    leavers: [(leaver, admin.new_call(Server.people.set_disabled(leaver_id, true)))],
  }
}

// Leaves the buyer in round 2 of an auction of their own, against one rival.
fn start_bidding(admin: TestClient, buyer: TestClient, rival: TestClient) {
  id = admin.send(Server.auctions.add(limestone))
  for entrant in [copy buyer, copy rival] { entrant.send(Server.entries.enter(id)) }
  admit_all(admin, id)
  admin.send(Server.rounds.start(id, calls.Seen.of(lineup(admin, id)), 600))
  for entrant in [copy buyer, copy rival] { entrant.send(Server.rounds.answer(id, 1, 600)) }
  admin.send(Server.rounds.close(id, 1))
  admin.send(Server.rounds.open(id, 2, 11, 600))
  buyer.send(Server.rounds.answer(id, 2, 550))
  buyer.send(Server.rounds.set_avoids_remainder(id, true))
  rival.send(Server.schedules.save(id, calls.Seen.of(limestone), bos_steps))
}
