// The first screen, which lists the auctions.
import icons { Icon }
import locale
import ../../src/account
import ../../src/auctions { Listing }
import ./layout { Shell }
import ./show { money, tons }

view AuctionsScreen() at "/" in Shell {
  live listings = await Server.auctions.list()
  live is_staff = await Server.account.is_staff()

  <title>"Auctions · Quarry Clock"</title>
  <header>
    <h1>"Auctions"</h1>
    if @is_staff {
      <a class="button primary" href="/auctions/new"><Icon name={icons.plus}/>"New auction"</a>
    }
  </header>
  if @listings.is_empty() {
    <p class="empty">
      if @is_staff {
        "Nothing is for sale yet. Set up an auction, and buyers can ask to take part."
      } else {
        "Nothing is for sale yet. The quarry's auctions will be listed here."
      }
    </p>
  }
  <ul class="listings">
    for listing in @listings { <ListingCard listing={listing}/> }
  </ul>
}

view ListingCard(listing: Listing) {
  live terms = listing.terms

  <li class="card listing">
    <h3><a href="/auctions/{listing.id}">{@terms.title}</a></h3>
    <p class="supply">
      {tons(@terms.supply)} <small>" from {money(@terms.opening_price)} a ton"</small>
    </p>
    if @terms.starts is some(starts) { <p class="muted">"Starts {locale.date_time(starts)}"</p> }
  </li>
}
