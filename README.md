# Quarry Clock

A web app in which a quarry sells its season's stone by a clock auction. The auctioneer announces a rising price each round, and buyers privately say how many tons they'd take. Whenever a buyer's rivals together want less than the supply, that buyer secures the difference at that round's price.

- **Buyers** register, ask to take part, and answer each round, or leave a standing price or a whole schedule of tons and prices that answers for them. They can say that they'd rather not have the remainder. They see their tons at every price, and are mailed when a round needs them.
- **Auctioneers** publish an auction, admit buyers with or without a limit, open and close its rounds, stop it if it can't go on, and download the sales.
- **Admins** are auctioneers who also give out roles. Any admin can demote or disable another.

NOTES.md has the rules, and what was decided where SPEC.md is silent.

**With two devices,** a buyer's answer form follows what's saved, but only once its screen has heard of the change. Until then, as when it's offline, a press sends the tons and the standing price that it shows, which can undo a change from the other device. A connection that dies with no sign can leave a screen about 40 seconds behind before it says so.

## Starting it
It's written in Stet. Its tests and `stet run --watch` need Node 22.15 or later.

    ADMIN_EMAIL=you@example.com ADMIN_PASSWORD=choose-a-password stet run --watch

Open http://127.0.0.1:8081, sign in as that admin, and publish an auction. Register a few buyers in other browser profiles, with the codes that `stet run` prints in place of mail. The server also starts with no settings, but then has no auctioneer.

    stet prove             # proves the claims
    stet test --scripts    # runs the tests, and then the built server

## What's proved
These proofs are about the server, and not the page. A buyer has a *seat* if they were admitted when round 1 opened. Their *cut* is the tons that they gave up in the last round, and a *lot* is tons that they won together, at one price. The *box* is "I'd rather not have any of the remainder".

For any buyers, quantities and prices:
- Total sales never exceed the supply. An auction that isn't stopped ends in the first round in which demand fits, and unless that's round 1, every ton is sold.
- A quantity is accepted exactly when it's for the open round, comes before the deadline, and lies between what the buyer has secured and their demand so far.
- From round to round the price rises, no buyer's demand does, and no secured ton is lost.
- Closing a round secures for each buyer what their rivals leave, up to what they asked for. It can be done exactly when time is up or no answer is awaited.
- The remainder goes first to those who cut back in the last round and haven't ticked the box. Someone who has ticked it is sold some only if all of those got their whole cuts back, and nobody gets more than their cut. Each group shares in proportion to its cuts, to within a ton.
- A buyer's lots add up to what they won. Each is listed once, and has the price of the round that secured it, or for the remainder the round before the last. The tons that cost a round's price or more never come to more than they asked for in that round.
- A schedule's answer is its first step that reaches the price, or nothing past the last, kept between what the buyer has secured and their demand. It never bids for a new ton that no step offers at that price, and on hold it gives no answer.

For every request that changes what's saved, including any that's added later:
- Only a buyer enters themselves, and one who was declined can't clear that. Only an auctioneer who hasn't entered an auction changes its terms, decides on its buyers or moves it on.
- A buyer's limit is changed or cleared only by an auctioneer who runs that auction. Asking, withdrawing, admitting and declining leave it as it was.
- Round 1 opens at the opening price, and not before the start time. It seats each admitted buyer once, with their limit, and nobody else. After that, the terms and the buyers don't change.
- Rounds open in turn, each with at least a minute to answer. An open round keeps its price, and its deadline is never brought forward.
- Nobody else can set a buyer's standing price. Their answer comes only from them, that price or their schedule, and none changes unless the round is taking answers. A standing price answers just the rounds that open within it, with the buyer's demand.
- When a round opens or gets more time, each schedule gives its answer as above, unless one is already in. Nobody who has a schedule gets a standing price, and saving one ends any.
- Only its buyer writes a schedule's steps, takes it off hold or removes it, unless the auction is deleted. A change to any term but the start time puts it on hold, and so does being declined. Nobody else can put it on hold for any other reason. Withdrawing removes it.
- A round doesn't close while a buyer who has a choice still has time to answer. It closes on the quantities that were sent, counting silence as what's secured, and gives out secured tons and the remainder as above.
- Everyone's box starts unticked, and nobody else can tick or clear it. A close goes by the boxes as they then stand, and they play no part in the tons that it secures, or in whether it ends the auction.
- A closed round is never rewritten, so secured tons keep their price.
- An auction is stopped only between rounds. That changes nobody's tons or prices, and nothing is sold after it.

For the requests that the server has today:
- An answer is taken exactly when it comes from one of the auction's buyers, its quantity is acceptable as above, and any standing price is above the round's and from a buyer with no schedule. It's saved as it was sent.
- A schedule is taken exactly when its buyer is waiting, admitted or seated in an auction that hasn't finished, the terms that they sent are the saved ones apart from the start time, and its steps are as NOTES.md says. It's saved as it was sent, and answers at once just if the round is taking answers and none is in.
- The same buyers can remove their schedule, which changes no answer.
- Ticking or clearing the box is taken exactly when it comes from a buyer with a seat in an auction that hasn't finished. It's saved as it was sent, and changes no answer, standing price or schedule, and nothing about the round. Answering, stopping a standing price, and saving or removing a schedule leave the box as it was.
- Opening, extending or closing a round acts on the round that was named, with the price and the minutes that were given.
- A stop is taken exactly when it comes between rounds, from an auctioneer who runs the auction, and names the latest round. The auction has then finished, and each buyer has won just what they had secured.
- An auction's screen is sent the buyer's own lots. That the CSV file has the right lots is only tested.
- The check before an auctioneer or admin changes someone's account passes exactly when every auction that they entered has finished. It isn't proved that every such change makes that check, though each does today.

About privacy, for an auction's screen, the list of auctions, the rows of the CSV file and the text of the mail that a round is open:
- A buyer learns nothing of who their rivals are, or of their figures or ticks, except through the buyer's own figures, the state of the round, and the totals if the terms show those. The state of the round is its number, price, deadline and stage, and whether the auction was stopped. A buyer's own figures do tell them something: secured tons give their rivals' combined demand, and a share of the remainder can give away a tick.
- Someone who has no seat and doesn't run it learns only its terms, their own entry, and whether it has started or finished, but not whether it was stopped.
- What an auctioneer is sent doesn't depend on an open answer's quantity, a standing price or a tick, except through who has answered, the closed rounds' quantities and the tons that are finally sold.

About a schedule's privacy, apart from the answers that it gives:
- An auction's screen, each line of the list, the rows of the CSV file and the text of the mail about a round or a hold don't depend on anyone else's schedule, or on whether they have one.
- Nor does the reply or refusal to a request that edits the terms, declines a buyer, starts the auction, opens or extends a round, answers, or saves a schedule. So saving one can't hold up the start.

About refusals, for the requests that answer, stop a standing price, tick or clear the box, save or remove a schedule, open, extend or close a round, or stop an auction:
- Whether it's refused, and why, doesn't depend on any of that auction's bids or ticks that are hidden from whoever sent it.

**Where the proofs stop.**
- "As it was sent" means as it reached the server. That the page sends what a buyer typed is only tested.
- The proofs trust the store to save what it's given, and the server to know who is asking and what time it is. Most say nothing about a request that panics, which saves nothing.
- The rules for every request are about changes, so they don't vouch for data that an older release saved.
- Privacy is proved only for the replies above, and not for one that's added later. The compiler checks that only the functions listed in src/main.stet open a saved bid or schedule, but new code could ask one of those for a rival's figures. That rivals' entries don't show in the list is proved for one line of it at a time.
- The privacy proofs leave out who is mailed, how long a reply takes, a panic, and a change that the store turns down. A signed-in user with an altered page can tell when anyone saves something, but not who or what.
- Nothing is hidden from whoever runs the server. Its data has every bid, and its log says who used the box or saved a schedule.

## What's checked as it runs
- That only staff can set someone else's name. A change that breaks this saves nothing.
- The rules for every request are checked at each change too, as well as proved.

## What's only tested
- That an auctioneer's valid requests are taken, apart from a stop. That includes when the start has to be confirmed again, and that a limit is saved as it was typed. The running server is compared with a plain model over random auctions, and is searched for a request that breaks a rule.
- That nothing else gives a bid away, such as a panic, the writing of the CSV file or a query that's added later. Tests compare everything that an outsider is sent when a bid, a schedule or a tick differs. They compare mail only for a schedule's last step and for a tick.
- Who gets the remainder's odd tons.
- That the answer's form and the schedule's send what they show, and follow another device only where they haven't been edited. Each is compared with a plain model over random orders of events.
- That scrolling never changes an answer, and that a narrow screen shows whole addresses. Those tests use Chromium's emulation of touch and of a small window, and no real phone.
- That a buyer is sent their own schedule and tick, that a refusal names the step that's wrong, and that schedules go when their auction is deleted.
- Who is mailed and when, everything on the screens, costs and averages, the address beside each sale, and the rest of accounts and roles, including who may see the list of people.
- Lost replies, screens that are out of date, a device whose clock is wrong, mail after an outage, crashes and restarts, seven races in about ten orders each, and four auctions of 200 buyers on the built server. One of those is stopped, in another everyone has a schedule of 20 steps, and in a third half of them tick the box.

## Finding your way
- src/book.stet, closing.stet, position.stet and remainder.stet are the auction itself, with share/securing.stet and schedule.stet. They know nothing of accounts or the store.
- src/state.stet has the saved data and, with book_rules.stet, its rules. src/access.stet says who may do what, and src/routes.stet lists the files that the page calls.
- src/privacy.stet, schedule_privacy.stet, round_claims.stet and schedule_claims.stet are only proofs, which nothing calls.
- site/ is the page, which starts in site/src/app.stet. An auction's screen is room_screen.stet, and a schedule is edited in schedule_screen.stet.

The page uses Stet's look, data tables, tabs, dialogs, drafts, icons and avatars. The chart is written by hand, since there's no part for one. The countdown doesn't use widgets/relative_time, which gives rounded words by the device's clock, where a deadline needs seconds by the server's. Applicants and people are the look's plain lists, since they're rows of buttons with no figures to sort. A schedule's steps aren't a data table or a sortable list either, since their prices fix their order, and on a phone each has to stay one short line.

## Putting it online
Stet's pages are experimental, and `stet doc KNOWN.pages` lists their known bugs.

For a hosting service, run `stet release --verify --target x86_64-linux-gnu` and then `stet deploy docker`, which adds a Dockerfile and out/backup. Ship everything in out/, and give it these settings. `stet doc DEPLOY BACKUPS` has the rest.
- HOST=0.0.0.0 serves other machines, and PORT is 8080 by default. HOSTS lists the names that people call it by, separated by commas, such as notes.example.com or a router's nas.lan or nas.fritz.box. The server refuses any other, apart from an address or a local name such as localhost.
- STET_BEHIND_PROXY=https says that a proxy in front of it handles TLS. With no proxy, as on a local network, set it to `none`. Passwords and cookies then travel unencrypted.
- DATA is the folder that it saves in, which has to be on a disk that lasts. After the first start, set DATA_THERE=1, so that it won't start empty if that disk is missing. Back it up with `out/backup --from FOLDER --to NEW_FOLDER`, and never with cp.
- ADMIN_EMAIL and ADMIN_PASSWORD add an admin. Use an address that's yours, since its mail can reset the password. If no admin can sign in, a new address adds another.
- SMTP is the mail relay's HOST:PORT, and SMTP_LOGIN is user:password@HOST if it needs a login. MAIL_FROM is the sender's address, and SITE_URL is where a mail's links lead.
