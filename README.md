# Quarry Clock

A web app in which a quarry sells its season's stone by a clock auction. The auctioneer announces a rising price each round, and buyers privately say how many tons they'd take. Whenever a buyer's rivals together want less than the supply, that buyer secures the difference at that round's price.

- **Buyers** register, ask to take part, and answer each round, or leave a standing price that answers for them. They see their tons at every price, and are mailed when a round needs them.
- **Auctioneers** publish an auction, admit buyers with or without a limit, open and close its rounds, and download the sales.
- **Admins** are auctioneers who also give out roles. Any admin can demote or disable another.

NOTES.md has the rules, and what was decided where SPEC.md is silent.

## Starting it
It's written in Stet. Its tests and `stet run --watch` need Node 22.15 or later.

    ADMIN_EMAIL=you@example.com ADMIN_PASSWORD=choose-a-password stet run --watch

Open http://127.0.0.1:8081, sign in as that admin, and publish an auction. Register a few buyers in other browser profiles, with the codes that `stet run` prints in place of mail. The server also starts with no settings, but then has no auctioneer.

    stet prove             # proves the claims
    stet test --scripts    # runs the tests, and then the built server

## What's proved
For any buyers, quantities and prices:
- Total sales never exceed the supply. The auction ends in the first round in which demand fits, and unless that's round 1, every ton is sold.
- A quantity is accepted exactly when it's for the open round, comes before the deadline, and lies between what the buyer has secured and their demand so far.
- From round to round the price rises, no buyer's demand does, and no secured ton is lost.
- Closing a round secures for each buyer what their rivals leave, up to what they asked for. It can be done exactly when time is up or no answer is awaited.
- The remainder is shared in proportion to the last round's cuts, to within a ton.
- A buyer's lots add up to what they won. Each has the price of the round that secured it, or for the remainder the round before the last, and is no more than they asked for in that round.

For every mutation, including any that's added later:
- A closed round is never rewritten, so secured tons keep their price. Once round 1 has opened, the terms and the buyers don't change.
- Only an auctioneer changes the terms or admits a buyer, and only one who hasn't entered an auction moves it on.
- Nobody else can set a buyer's answer or standing price, and a standing price never answers above itself.

These are about the server's functions and saved rows, and they take the store's word that it saves what it's given.

## What's only tested
- That each call hands those functions the right auction, round, limits and time.
- That bids stay private. Only the functions listed in src/main.stet can open a saved bid, which the compiler checks. What they give out is tested, by comparing everything that an outsider is sent when a bid differs.
- Everything on the screens, costs and averages, the CSV file, the mail and accounts.
- Races, lost replies, screens that are out of date, crashes and restarts, and one auction of 200 buyers on the built server.

## Finding your way
- src/book.stet, closing.stet, position.stet and remainder.stet are the auction itself, with share/securing.stet. They know nothing of accounts or the store.
- src/state.stet has the saved data and its rules, src/access.stet says who may do what, and src/routes.stet lists the files that the page calls.
- site/ is the page, which starts in site/src/app.stet. An auction's screen is room_screen.stet.

The page uses Stet's look, data tables, tabs, dialogs, icons and avatars. The chart is written by hand, since there's no part for one. The countdown doesn't use widgets/relative_time, which gives rounded words by the device's clock, where a deadline needs seconds by the server's. Applicants and people are the look's plain lists, since they're rows of buttons with no figures to sort.

## Putting it online
Stet's pages are experimental, and `stet doc KNOWN.pages` lists their known bugs.

For a hosting service, run `stet release --verify --target x86_64-linux-gnu` and then `stet deploy docker`, which adds a Dockerfile and out/backup. Ship everything in out/, and give it these settings. `stet doc DEPLOY BACKUPS` has the rest.
- HOST=0.0.0.0 serves other machines, and PORT is 8080 by default. HOSTS lists the names that people call it by, separated by commas, such as notes.example.com or a router's nas.lan or nas.fritz.box. The server refuses any other, apart from an address or a local name such as localhost.
- STET_BEHIND_PROXY=https says that a proxy in front of it handles TLS. With no proxy, as on a local network, set it to `none`. Passwords and cookies then travel unencrypted.
- DATA is the folder that it saves in, which has to be on a disk that lasts. After the first start, set DATA_THERE=1, so that it won't start empty if that disk is missing. Back it up with `out/backup --from FOLDER --to NEW_FOLDER`, and never with cp.
- ADMIN_EMAIL and ADMIN_PASSWORD add an admin. Use an address that's yours, since its mail can reset the password. If no admin can sign in, a new address adds another.
- SMTP is the mail relay's HOST:PORT, and SMTP_LOGIN is user:password@HOST if it needs a login. MAIL_FROM is the sender's address, and SITE_URL is where a mail's links lead.
