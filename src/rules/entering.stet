// The rules for names, and for what's settled before round 1: the terms, the entries and the
// limits.
part of state

// Only staff can set someone else's name.
inline fn names_are_set_by_owner_or_staff(before: State, after: State, tx: Tx) -> Bool {
  is_staff = tx.role >= Role.auctioneer.rank()
  only_own_name =
    after.names.all_changes(before.names, (member_id, _, _) => member_id == tx.user_id)
  only_own_name or is_staff
}

// Only an auctioneer adds an auction, and only one who hasn't entered it edits or deletes it.
inline fn terms_are_written_by_auctioneer(before: State, after: State, tx: Tx) -> Bool {
  is_staff = tx.role >= Role.auctioneer.rank()
  after.auctions.all_changes(before.auctions, (id, was, _) => {
    if was is none { is_staff } else { is_run_by(before, id, tx) }
  })
}

// A buyer only enters or withdraws themselves, and only its auctioneer admits them.
inline fn buyers_enter_and_auctioneer_admits(before: State, after: State, tx: Tx) -> Bool {
  is_staff = tx.role >= Role.auctioneer.rank()
  after.entries.all_changes(before.entries, ((id, buyer_id), old_row, new_row) => {
    is_own = buyer_id == tx.user_id
    match (inside(old_row), inside(new_row)) {
      (none, some(entry)) =>
        is_own and not is_staff and entry.admission is :waiting and after.auctions.has(id)
      (some(was), some(entry)) => is_run_by(before, id, tx) and entry.email == was.email
      // Clearing a refusal would let them ask again.
      (was, none) => (is_own and was?.admission != :declined) or not after.auctions.has(id)
    }
  })
}

// A limit stays until its auctioneer changes it.
inline fn limits_stay_until_changed(before: State, after: State, tx: Tx) -> Bool {
  after.entries.all_changes(before.entries, ((id, buyer_id), _, _) => {
    respects_limit(before, after, id, buyer_id, tx)
  })
    and after.kept_limits.all_changes(before.kept_limits, ((id, buyer_id), _, _) => {
      respects_limit(before, after, id, buyer_id, tx)
    })
}

// Asking, withdrawing, admitting and declining all leave a buyer's limit as it was.
fn respects_limit(before: State, after: State, id: Str, buyer_id: Str, tx: Tx) -> Bool {
  stays_admitted = admission_of(before, id, buyer_id) is some(:admitted(_))
    and admission_of(after, id, buyer_id) is some(:admitted(_))
  limit_of(after, id, buyer_id) == limit_of(before, id, buyer_id)
    or (is_run_by(before, id, tx) and (stays_admitted or not after.auctions.has(id)))
}

fn limit_of(state: State, id: Str, buyer_id: Str) -> SomeTons? {
  if admission_of(state, id, buyer_id) is some(:admitted(limit)) { return limit }
  row = state.kept_limits.get((id, buyer_id))
  inside(row)
}
