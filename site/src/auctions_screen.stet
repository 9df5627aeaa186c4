// The first screen, which lists the auctions.
import icons { Icon }
import locale
import ../../share/shown { Phase }
import ../../src/account
import ../../src/listings { Listing, Standing }
import ./layout { Shell }
import ./show { money, tons }

view AuctionsScreen() at "/" in Shell {
  live listings = await Server.listings.all()
  live is_staff = await Server.account.is_staff()

  <title>"Auctions · Quarry Clock"</title>
  <header>
    <h1>"Auctions"</h1>
    if @is_staff {
      <a class="button primary" href="/auctions/new"><Icon name={icons.plus}/>"New auction"</a>
    }
  </header>
  if @listings.is_empty() {
    <p class="empty">
      if @is_staff {
        "Nothing is for sale yet. Set up an auction, and buyers can ask to take part."
      } else {
        "Nothing is for sale yet. The quarry's auctions will be listed here."
      }
    </p>
  }
  <Group heading="Under way" listings={@listings.filter(it => it.phase is :under_way)}/>
  <Group heading="Open for entry" listings={@listings.filter(it => it.phase is :upcoming)}/>
  <Group heading="Finished" listings={@listings.filter(it => it.phase is :finished)}/>
}

view Group(heading: Str, listings: List<Listing>) {
  if listings.is_empty() { return }
  <div class="stack">
    <h2>{heading}</h2>
    <ul class="listings">
      for listing in listings { <ListingCard listing={listing}/> }
    </ul>
  </div>
}

view ListingCard(listing: Listing) {
  live terms = listing.terms
  live note = describe(listing.standing, listing.phase)

  <li class="card listing" class.under-way={listing.phase is :under_way}>
    <h3><a href="/auctions/{listing.id}">{@terms.title}</a></h3>
    <p class="supply">
      {tons(@terms.supply)} <small>" from {money(@terms.opening_price)} a ton"</small>
    </p>
    if listing.phase is :upcoming and @terms.starts is some(starts) {
      <p class="muted">"Starts {locale.date_time(starts)}"</p>
    }
    <span class="badge {@note.1}">{@note.0}</span>
  </li>
}

// Returns the words for a badge, and its tone.
fn describe(standing: Standing, phase: Phase) -> (Text, Literal) {
  match standing {
    :entered(none) => ("Ask to take part", "primary")
    :entered(some(:waiting)) => ("Waiting to be admitted", "")
    :entered(some(:admitted(_))) => ("You're in", "success")
    :entered(some(:declined)) => ("Not admitted", "")
    :answer_due(round) => ("Round {round} needs your answer", "warning")
    :holds(won) if phase is :finished => ("You won {tons(won)}", "success")
    :holds(secured) => ("You've secured {tons(secured)}", "success")
    :left_out => ("You aren't in this one", "")
    :has_applicants(0, admitted) => ("{admitted} admitted", "")
    :has_applicants(waiting, admitted) => ("{admitted} admitted, {waiting} waiting", "warning")
    :has_sold(sold) => ("{tons(sold)} sold", "")
  }
}
