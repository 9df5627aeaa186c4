// The list of auctions, with where the user stands in each.
import server/backend { User }
import ../share/lots { total_tons }
import ../share/shown { Phase }
import ../share/terms { Terms }
import ./admission { Admission }
import ./rooms { Part }
import ./state { State }

// The one thing that this user most needs to know about an auction.
pub type Standing =
  | entered(Admission?)
  | answer_due(round: Int)
  | holds(tons: Int)
  | left_out
  | has_applicants(waiting: Int, admitted: Int)
  | has_sold(tons: Int)

pub data Listing { key id: Text, terms: Terms, phase: Phase, standing: Standing }

// Gives the newest first.
export query all(user: User, db: State) -> List<Listing> {
  db.auctions.all().reversed().keys().map(id => listing(user, db, id))
}

// This is made from the auction's room, so it can't show the user more than that does.
pub fn listing(user: User, db: State, id: Str) -> Listing {
  room = rooms.one(user, db, id) catch _ { panic("every user may see every auction") }
  Listing { id: room.id, terms: room.terms, phase: room.phase, standing: standing_of(room.part) }
}

fn standing_of(part: Part) -> Standing {
  match part {
    :entering(admission) => :entered(admission)
    :bidding(figures) if figures.owes_answer() => :answer_due(figures.round.number)
    :bidding(figures) => :holds(total_tons(figures.lots))
    :left_out => :left_out
    :admitting(applicants) => :has_applicants(
      applicants.count(it => it.admission is :waiting),
      applicants.count(it => it.admission is :admitted(_)),
    )
    :running(desk) => :has_sold(desk.bidders.sum(bidder => total_tons(bidder.lots)))
  }
}
