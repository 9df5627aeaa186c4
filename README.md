# Quarry Clock

Quarry Clock is a web app in which a quarry sells its season's stone, when buyers want more than it can produce. An auctioneer announces a rising price each round, and buyers privately say how many tons they'd take.

Whenever a buyer's rivals together want less than the supply, that buyer *secures* the difference at that round's price. The auction ends in the first round in which demand fits the supply. If demand has fallen below the supply by then, the tons that are left over are the *remainder*. It goes to the buyers who cut back in that last round, at the price of the round before, when they still wanted it.

## Try an auction
The app is written in Stet, and needs Node 22.15 or later to run in this way. Start it from this folder:

    ADMIN_EMAIL=you@example.com ADMIN_PASSWORD=choose-a-password stet run --watch

You'll play four people, so give each a browser profile of their own, or sign out between their turns.

1. Open http://127.0.0.1:8081, and sign in with that address and password. You're the auctioneer.
2. Press **New auction**. Enter the title Limestone, 1000 tons for sale and an opening price of 10, and press **Publish**.
3. As a buyer, press **Create an account**. Enter ann@example.com, the company Ann and the password choose-a-password, and press **Join**. The terminal prints the code that would have been mailed. Enter that, and press **Join** again.
4. As Ann, open **Limestone** and press **Ask to take part**. Then repeat steps 3 and 4 for Bo and for Cy, with bo@example.com and cy@example.com.
5. As the auctioneer, press **Admit** beside each buyer, then **Open round 1 at $10.00**, and then **Start**. Each round gives the buyers 10 minutes.
6. As each buyer, enter their tons from the table below, and press **Answer**. As the auctioneer, press **Close round 1**.
7. Enter the next price, press **Open round 2** and then **Announce**, and repeat step 6. Do the same for round 3.

| Round | Price | Ann asks for | Bo asks for | Cy asks for |
|-|-|-|-|-|
| 1 | $10 | 800 | 600 | 300 |
| 2 | $11 | 700 | 500 | 200 |
| 3 | $12 | 500 | 400 | 0 |

In round 1, Ann's rivals want only 900 t, so she secures 100 t at $10. In round 3, demand falls to 900 t, which ends the auction and leaves a remainder of 100 t. The three had cut back by 200, 100 and 200 t, and they share it in that proportion.

Each buyer's screen now has their own rows of this table, under "Your tons at each price". The auctioneer sees all of them under **Sales**, and can download them.

| Buyer | How | Price | Tons | Cost |
|-|-|-|-|-|
| Ann | Round 1 | $10.00 | 100 t | $1,000.00 |
| Ann | Round 2 | $11.00 | 200 t | $2,200.00 |
| Ann | Remainder | $11.00 | 40 t | $440.00 |
| Ann | Round 3 | $12.00 | 200 t | $2,400.00 |
| Bo | Round 2 | $11.00 | 100 t | $1,100.00 |
| Bo | Remainder | $11.00 | 20 t | $220.00 |
| Bo | Round 3 | $12.00 | 300 t | $3,600.00 |
| Cy | Remainder | $11.00 | 40 t | $440.00 |

## What else people can do
- **A buyer** needn't watch every round. A *standing price* repeats their quantity in each round up to that price, and a *schedule* lists the tons that they'd take up to each of several prices. They can also tick a *box* to say that they'd rather not have any of the remainder.
- **An auctioneer** can decline a buyer, or give one a *limit* on the tons that they may ask for. They can give a round more time, and stop the auction between rounds.
- **An admin** is an auctioneer who also gives out roles, and any admin can demote or disable another. ADMIN_EMAIL names the first. Without it the server still starts, but has no auctioneer.

NOTES.md has the rules in full.

## Known limits
- On a slow link, a press is dropped until the page's script has loaded.
- Disabling an account leaves what it has set in motion. A disabled admin's invitations still work. A disabled buyer keeps their tons, answer and standing price, and their schedule goes on buying.
- A bidder who is made an auctioneer can see and decline their rivals in other auctions.
- "Time to answer" goes back to 10 minutes at a reload.
- The list of auctions says that a round needs an answer even after its deadline.
- An invisible character in a name can garble the address beside it.
- A screen that hasn't yet heard of a change sends the answer that it shows, which can undo one from the buyer's other device. If its connection dies with no sign, it can be about 40 seconds behind before it says so.

## What's proved
`stet prove` proves the following of the server, for any buyers, quantities and prices. It proves none of it about the page.

**A quarry can rely on its sales.**
- Total sales never exceed the supply. An auction that isn't stopped ends in the first round in which demand fits, and unless that's round 1, every ton is sold.
- When a round closes, each buyer has secured what their rivals leave, up to what they asked for. A closed round is never rewritten, so secured tons keep their price.
- Nobody is sold a ton at a price at which they didn't ask for it. The tons at each price that a buyer's screen is sent are their own, and add up to what they won.
- The remainder costs the price of the round before the last, and nobody gets more of it than they gave up in the last. Those who have ticked the box get only what the others' cuts can't cover. Each group shares in proportion to its cuts, to within a ton.
- An auction is stopped only between rounds, and each buyer then wins just what they had secured.

**The rounds are fair.**
- Round 1 opens as the terms say, with just the admitted buyers and their limits. After that, the terms and the buyers don't change.
- Each round has a higher price than the last, and at least a minute to answer. Its price doesn't change, and its deadline is never brought forward.
- A buyer's quantity is taken only for the open round, before its deadline, and only if it lies between what they've secured and their demand so far. Every such answer is taken and saved as it was sent, unless it comes with a standing price that isn't allowed.
- A round doesn't close while a buyer who owes an answer still has time. It closes on the quantities that were sent, and silence counts as asking for what's secured.
- A schedule answers with its first step that reaches the price, or with nothing past its last, kept between what its buyer has secured and their demand. It goes on hold, and gives no answer, if any term but the start time changes or its buyer is declined.

**Nobody acts for someone else.** This covers every request that changes what's saved, including any that's added later.
- Only an auctioneer who hasn't entered an auction changes its terms, decides on its buyers and their limits, or moves it on.
- Only a buyer enters themselves, sets their standing price, writes their schedule's steps, takes it off hold or ticks their box. Their answer comes only from them, that price or that schedule.

**Bids stay private.** This covers an auction's screen, the list of auctions, the rows of the sales sheet and the text of the mail that a round is open.
- A buyer learns nothing of their rivals except through their own figures, the state of the round, and the total demand if the terms show it. Their own figures do tell them something: secured tons give their rivals' combined demand, which with one rival is that rival's, and a share of the remainder can give away a tick.
- Someone who neither bids in an auction nor runs it learns only its terms, their own entry and schedule, and whether it has started or finished.
- An auctioneer learns nothing of an open round's quantities, a standing price or a tick, except through who has answered, the closed rounds' quantities and the final sales.
- Nobody learns anything of another's schedule, except through the answers that it gives.
- Nor does a refusal give away a hidden bid or tick in that auction, when someone answers, changes their standing price, schedule or box, opens, extends or closes a round, or stops the auction.

**Where the proofs stop.**
- They trust the store to save what it's given, and the server to know who is asking and what time it is. "As it was sent" means as it reached the server.
- Most say nothing about a request that panics, which saves nothing. Those about changes don't vouch for data that an older release saved.
- It's proved that the check before someone's account is changed refuses staff who are still bidding. It isn't proved that every such change makes that check, though each does today.
- Privacy isn't proved for a reply that's added later. Only the functions listed in src/main.stet can open a saved bid or schedule, but new code could ask one of those for a rival's figures. That rivals' entries and schedules don't show in the list is proved for one line of it at a time.
- The privacy proofs leave out who is mailed, how long a reply takes, a panic, and a change that the store turns down. A signed-in user with an altered page can tell when anyone saves something, but not who or what.
- Nothing is hidden from whoever runs the server. Its data has every bid, and its log says who used the box or saved a schedule.

The rules in src/state.stet are also checked at every change, and a change that breaks one saves nothing. One of them, that only staff can set someone else's name, is checked in that way and isn't proved.

## What's only tested
`stet test --scripts` runs the tests, and then the built server.
- Everything on the screens is only tested, including costs, averages and the example above. So are the sales sheet's contents, who is mailed and when, and most of accounts and roles.
- The server is compared with a plain model over random auctions, and is searched for a request that breaks a rule. Only tests show that an auctioneer's valid requests are taken, apart from a stop, and who gets the remainder's odd tons.
- Tests look for the leaks that the proofs leave out, by comparing everything that an outsider is sent when a bid, a schedule or a tick differs. They compare mail only for a schedule's last step and for a tick.
- The answer's form and the schedule's are each compared with a plain model, to see that they send what they show. Touch and narrow screens are tried in Chromium's emulation, and not on a real phone.
- Tests also try lost replies, screens that are out of date, a wrong clock, mail after an outage, crashes, seven races in about ten orders each, and four auctions of 200 buyers on the built server.

## Finding your way
- The auction itself is in src/book.stet, closing.stet, position.stet and remainder.stet, with share/securing.stet and schedule.stet. They know nothing of accounts or the store.
- src/state.stet has the saved data and lists its rules, which are in src/rules/ and src/book_rules.stet. src/access.stet says who may do what, and src/routes.stet lists the files that the page calls.
- src/round_claims.stet, schedule_claims.stet, privacy.stet and the files that end in _privacy.stet are only proofs, which nothing calls.
- The page is in site/, and starts in site/src/app.stet. An auction's screen is room_screen.stet, and a schedule is edited in schedule_screen.stet.
- share/ has what both the server and the page use, and src/helpers/ has what the tests share.

The page uses Stet's look, data tables, tabs, dialogs, drafts, icons and avatars. The chart is written by hand, since there's no part for one. The countdown doesn't use widgets/relative_time, which gives rounded words by the device's clock, where a deadline needs seconds by the server's. Applicants and people are the look's plain lists, since they're rows of buttons with no figures to sort. A schedule's steps aren't a data table or a sortable list either, since their prices fix their order, and on a phone each has to stay one short line.

## Putting it online
Stet's support for web pages is still experimental.

For a hosting service, run `stet release --verify --target x86_64-linux-gnu` and then `stet deploy docker`, which adds a Dockerfile and out/backup. Ship everything in out/, and give it these settings.
- HOST=0.0.0.0 serves other machines, and PORT is 8080 by default. HOSTS lists the names that people call it by, separated by commas, such as notes.example.com or a router's nas.lan or nas.fritz.box. The server refuses any other, apart from an address or a local name such as localhost.
- STET_BEHIND_PROXY=https says that a proxy in front of it handles TLS. With no proxy, as on a local network, set it to `none`. Passwords and cookies then travel unencrypted.
- DATA is the folder that it saves in, which has to be on a disk that lasts. After the first start, set DATA_THERE=1, so that it won't start empty if that disk is missing. Back it up with `out/backup --from FOLDER --to NEW_FOLDER`, and never with cp.
- ADMIN_EMAIL and ADMIN_PASSWORD add an admin. Use an address that's yours, since its mail can reset the password. If no admin can sign in, a new address adds another.
- SMTP is the mail relay's HOST:PORT, and SMTP_LOGIN is user:password@HOST if it needs a login. MAIL_FROM is the sender's address, and SITE_URL is where a mail's links lead.
