// An auction's screen. What's on it depends on the part that the user plays, and it follows the
// auction from stage to stage without a reload.
import locale
import ../../share/terms { Terms }
import ../../src/rooms
import ./admitting { Admitting }
import ./bidding { Bidding }
import ./entering { Entering }
import ./layout { Shell }
import ./running { Running }
import ./schedule_card { ScheduleCard }
import ./server_clock
import ./show { money, tons }

view RoomScreen(id: Text) at "/auctions/{id}" in Shell {
  live room = await Server.rooms.one(id)

  task keep_time { await server_clock.keep_time() }
  task follow_server { await server_clock.follow_server() }

  <title>"{@room.terms.title} · Quarry Clock"</title>
  <RoomHeader terms={@room.terms}/>
  match @room.part {
    :entering(admission) => {
      <Entering id={id} admission={admission}/>
      <ScheduleCard room={@room}/>
    }
    :admitting(applicants) => <Admitting id={id} terms={@room.terms} applicants={applicants}/>
    :bidding(figures) => <Bidding room={@room} figures={figures}/>
    :running(desk) => <Running id={id} supply={@room.terms.supply} desk={desk}/>
    :left_out => <p class="empty">
      if @room.phase is :finished { "This auction has finished. " }
      "Only the buyers who were admitted can see this auction's rounds."
    </p>
  }
  <SaleTerms terms={@room.terms}/>
}

pub view RoomHeader(terms: Terms) {
  <header>
    <hgroup>
      <h1>{terms.title}</h1>
      <p>"{tons(terms.supply)}, opening at {money(terms.opening_price)} a ton"</p>
    </hgroup>
  </header>
}

pub view SaleTerms(terms: Terms) {
  <section class="terms">
    <h2>"Terms of sale"</h2>
    if not terms.description.is_blank() { <p class="description">{terms.description}</p> }
    <ul class="muted">
      if terms.starts is some(starts) { <li>"Bidding starts {locale.date_time(starts)}."</li> }
      <li>
        if terms.shows_total_demand {
          "Buyers are told the total demand after each round, but never who asked for what."
        } else {
          "Buyers aren't told the total demand, or who asked for what."
        }
      </li>
      <li>"Missing a round counts as cutting back to the tons that you've secured."</li>
      <li>
        "Any remainder goes to buyers who cut back last, at the price of the round before, and may be some or all of the tons they gave up. Those who say that they'd rather not have any are sold only what's left once the rest have their cuts back."
      </li>
      <li>
        "The auctioneer may stop the auction between rounds. Only secured tons are then sold."
      </li>
    </ul>
  </section>
}
