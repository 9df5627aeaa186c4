// What the auctioneer has decided about a buyer who asked to take part.
import ../share/units { SomeTons }

// A buyer who is admitted with a limit can't ask for more tons than that.
pub type Admission = waiting | admitted(limit: SomeTons?) | declined
