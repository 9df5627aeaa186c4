// An auction's screen, as each kind of person may see it.
import server/backend { User }
import ./access
import ./account
import ./admission { Admission }
import ./state { State }
import ./terms { Terms }

pub data Applicant { key id: Text, name: Text, email: Text, admission: Admission }

// The part that this user plays.
pub type Part =
  | entering(Admission?)  // A buyer, before round 1. It's none until they've asked to take part.
  | admitting(List<Applicant>)  // An auctioneer, before round 1.

pub data Room { id: Text, terms: Terms, part: Part }

export query one(user: User, db: State, id: Text) -> Room {
  Room { id, terms: access.terms(db, id), part: part_in(db, user, id) }
}

fn part_in(db: State, user: User, id: Str) -> Part {
  if access.runs(db, user.id, user.role, id) { return :admitting(applicants(db, user, id)) }
  :entering(access.own_entry(db, user.id, id)?.admission)
}

fn applicants(db: State, user: User, id: Str) -> List<Applicant> {
  access.entries(db, user.id, user.role, id).map((buyer_id, entry) => Applicant {
    id: buyer_id,
    name: account.name_of(db, buyer_id),
    email: entry.email,
    admission: entry.admission,
  })
}
