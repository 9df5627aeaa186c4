// These tests break each rule in `State.rules` on purpose. The mutations never do, so nothing else
// would notice if a rule were weakened or removed. The same works for a rule that you add.

const summer = Auction { terms: Terms { title: "Summer", supply: 100, opening_price: 10 } }
const auctioneer = Role.auctioneer.rank()

// Returns whether the rules let `user_id` make this edit, starting from a State that has one
// auction.
fn is_allowed(user_id: Str, role: Int = 0, make_edit: fn(edit State)) -> Bool {
  var before = State {}
  before.auctions.insert("summer", summer)
  var after = copy before, tx = saved_state.fake_tx(user_id, Moment.epoch(), role)
  make_edit(edit after)
  saved_state.run_rules(before, after, edit tx)
  tx.broken_rule is none  // It's an Error, whose text() is the rule's message, or else its name.
}

test "only staff can set someone else's name" {
  expect is_allowed("ann", current => current.names.put("ann", "Ann"))
  expect not is_allowed("bo", current => current.names.put("ann", "Ann"))
  expect is_allowed("bo", Role.auctioneer.rank(), current => current.names.put("ann", "Ann"))
}

test "only an auctioneer can add, edit or delete an auction" {
  expect is_allowed("quinn", auctioneer, current => current.auctions.put("autumn", summer))
  expect not is_allowed("ann", current => current.auctions.put("autumn", summer))
  expect not is_allowed("ann", current => current.auctions.remove("summer"))
}

test "a buyer only enters or withdraws themselves, and only an auctioneer admits them" {
  key: (Text, Text) = ("summer", "ann")
  waiting = Private("ann", Entry { email: "" })
  admitted = Private("ann", Entry { email: "", admission: :admitted(none) })
  expect is_allowed("ann", current => current.entries.put(key, waiting))
  expect not is_allowed("bo", current => current.entries.put(key, waiting))
  expect not is_allowed("ann", current => current.entries.put(key, admitted))
  expect is_allowed("quinn", auctioneer, current => current.entries.put(key, admitted))
}
