// An auction's screen, as each kind of person may see it.
import server/backend { Now, User }
import ../share/schedule { Schedule }
import ../share/shown { BuyerFigures, DeskFigures, Phase }
import ../share/terms { Terms }
import ../share/units { SomeTons }
import ./access
import ./account
import ./admission { Admission }
import ./state { State }

pub data Applicant {
  key id: Text,
  name: Text,
  email: Text,
  admission: Admission,
  kept_limit: SomeTons?,  // What Admit would give back to a buyer who is waiting or declined.
}

// The part that this user plays.
pub type Part =
  | entering(Admission?)  // A buyer, before round 1. It's none until they've asked to take part.
  | admitting(List<Applicant>)  // An auctioneer, before round 1.
  | bidding(BuyerFigures)
  | running(DeskFigures)
  | left_out  // A buyer who wasn't admitted before round 1.

// `schedule` is the user's own.
pub data Room { id: Text, terms: Terms, phase: Phase, part: Part, schedule: Schedule? }

export query one(user: User, db: State, id: Text) -> Room {
  Room {
    id,
    terms: access.terms(db, id),
    phase: access.phase(db, id),
    part: part_in(db, user, id),
    schedule: access.own_schedule(db, user.id, id),
  }
}

export query server_time(_user: User, now: Now) -> Moment { now }

pub fn part_in(db: State, user: User, id: Str) -> Part {
  if access.runs(db, user.id, user.role, id) {
    desk = access.desk_figures(db, user.id, user.role, id)
      else return :admitting(applicants(db, user, id))
    return :running(desk)
  }

  if access.buyer_figures(db, user.id, id) is some(figures) { return :bidding(figures) }
  if access.phase(db, id) is not :upcoming { return :left_out }
  :entering(access.own_entry(db, user.id, id)?.admission)
}

fn applicants(db: State, user: User, id: Str) -> List<Applicant> {
  access.entries(db, user.id, user.role, id).map((buyer_id, entry) => Applicant {
    id: buyer_id,
    name: account.name_of(db, buyer_id),
    email: entry.email,
    admission: entry.admission,
    kept_limit: access.kept_limit(db, user.id, user.role, id, buyer_id),
  })
}
