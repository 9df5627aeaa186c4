# Notes

## Open questions
None.

## Rules that must always hold
### Who may see and do what
- A visitor sees no auction, and may register as a buyer.
- A buyer sees every auction's terms, and may ask to take part. Once admitted, they see the prices, and their own quantities and tons. They never see who their rivals are, or any one rival's figures.
- Only a buyer can answer for themselves, in person or by a standing price or a schedule that they've set. Nobody else sees that price.
- Only its buyer writes a schedule's steps, or takes it off hold.
- Nobody else learns anything of a schedule, even after the finish, except through the answers that it gives. No mail gives its figures.
- Only a buyer says whether they'd rather not have the remainder. Nobody else learns of that choice, even after the finish, except through the tons that are finally sold.
- No refusal gives away a bid that's hidden from the caller.
- An auctioneer sets the terms, admits buyers, and opens and closes rounds. They see who has answered, but no quantity until its round has closed.
- A limit stays with its buyer, in that auction alone, until an auctioneer who runs the auction changes or clears it. It outlasts withdrawing and being declined.
- A stopped auction's buyers and auctioneers see that it was stopped, and after which round. Only its auctioneers see the unsold tons, and anyone else learns only that it has finished.
- Nobody both bids in an auction and runs it. A buyer who is made an auctioneer stays a buyer in the auctions that they had entered, and can't see or change anyone's account until those have finished.
- An admin is an auctioneer who also gives out roles.

### The auction
- Round 1 opens at the opening price, with just the buyers who were admitted.
- Each round's price is higher than the last, and doesn't change once it's announced. A deadline is never brought forward.
- An answer becomes a buyer's demand when its round closes. Their demand never rises, and never drops below what they've secured.
- A buyer who doesn't answer falls to what they've secured, which counts as cutting back.
- A quantity that's sent for any round but the open one is refused, and so is one that comes after the deadline.
- When a round closes, each buyer has secured the supply less their rivals' combined demand, up to what they asked for. Any new tons cost that round's price.
- Secured tons keep their price, and are never taken away.
- Total sales never exceed the supply.
- Between rounds, at any price, an auctioneer who runs the auction may stop it. That changes nobody's tons or prices, and nothing is sold after it, not even a remainder.
- An auction that isn't stopped ends in the first round in which demand fits. Unless that's round 1, the whole supply is sold.
- If demand fits in round 1, everyone gets what they asked for at the opening price, and the rest is unsold.
- The remainder costs the price of the round before the last. It's shared among those who cut back in the last round, and nobody gets more than their cut. A silent buyer shares it too, since they asked for those tons at that price.
- The remainder goes first to those who haven't ticked the box when the last round closes. Those who have get only what's left once the others have their whole cuts back. Each group shares in proportion to its cuts, to within a ton.
- The box changes no secured ton, no price, and not the round in which the auction ends.
- Nobody is sold a ton at a price at which they didn't ask for it.
- A round isn't closed on a buyer who still has time to answer, and it closes on the quantities that the buyers sent.
- Once round 1 has opened, the terms and the buyers are fixed, and the auction can't be deleted.

### Schedules
- A schedule answers exactly as its buyer would have by following it in person, and never while it's on hold.
- At any price, it offers the tons of the first step whose price is at least that, and past its last step nothing. Its answer is that offer, lowered to the buyer's demand or raised to what they've secured.
- It answers whenever a round is taking answers and its buyer has none in: when the round opens, when it's saved, or when more time is given. Its answers count like any others.
- Saving or removing it never changes an answer that's already in.
- It goes on hold if any term but the start time changes, or if its buyer is declined. It stays there until they save it again, even if the change is undone.

### What a buyer's forms send
- The answer's form sends what it shows. Scrolling never changes that, and a field that the buyer hasn't edited never undoes a change that the screen has heard of.
- A saved schedule has exactly the steps that its buyer had in one form, and never a mixture of two.

## Other rules
- Quantities are whole tons, up to 10,000,000. Prices are dollars and cents for a ton, up to $10,000.
- A buyer may correct an answer, up or down, while the round is taking answers.
- Each of the answer's two fields follows what's saved, unless it has an unsent edit, which stays. An edit that comes to match what's saved no longer counts as one. Saving a schedule drops an unsent standing price.
- The answer's slider is for a mouse or the keys. A device with a touch screen doesn't have it, even if it has a mouse too.
- The mail and the screens warn a buyer that they may be sold some or all of the tons that they give up, even if they don't answer, and even if they've ticked the box. From round 2 on, the question before closing without a buyer says so too.
- The box starts unticked. Anyone who has a seat can tick or clear it until the auction finishes, even after a deadline or once they've stopped bidding. It's saved at once, and stays from round to round.
- The box isn't an answer. It changes no answer, standing price or schedule, and none of those changes it.
- The remainder's odd tons go by the order in which the buyers who share it registered, so one can go to the smaller cut.
- Tons that a buyer secures tell them their rivals' combined demand, which with one rival is that rival's.
- A former auctioneer may bid if another admits them, even in an auction whose applicants and limits they've seen or decided.
- A standing price repeats a buyer's demand in each new round whose price is at most that. The auctioneer sees those answers come in at once, so can tell that the standing price hasn't been passed.
- Stopping a standing price leaves any answer that it has already given. A round in which nobody is awaited can be closed at once, so there may be no time to change that answer.
- A standing price has to be above the current price, or the answer that it comes with is refused.
- A schedule has 1 to 20 steps, of at least 1 t. From step to step, prices rise and tons fall. The last price can't be below the latest round's, or before round 1 the opening price. A refusal names the step.
- A buyer has one schedule at most in each auction. They can save or remove it while they're waiting or admitted, and after the start if they have a seat, until the auction finishes. Withdrawing removes it. A declined buyer sees theirs on hold, and can't remove it.
- Saving a schedule is refused from a screen whose terms are out of date, start time aside. If they change while its form is open, the first press is stopped too.
- A save replaces whatever schedule the buyer has, even one from another device. Steps that aren't saved yet stay on the device, for that account, until Save or Cancel.
- The schedule's form follows the saved schedule until its buyer changes anything in it, even if they change it back. From then until Save or Cancel only they change its steps, even across a reload.
- Saving a schedule ends any standing price. While there's a schedule, even one on hold, an answer that comes with a standing price is refused.
- A buyer may correct a schedule's answer in person, and it carries on in the next round. Their screen says when the two differ.
- A change of terms mails each buyer whose schedule it puts on hold. That mail is dropped if, before it can go, the schedule is saved again or removed, or the auction has finished. The form for editing the terms always warns of the hold.
- A limit isn't one of the terms, so changing it puts nothing on hold.
- A round opens with from one minute to one week to answer.
- A round never closes by itself. After its deadline the auctioneer closes it or gives more time, so an outage needn't cost anyone their place.
- A stop is refused before round 1, while a round is open (even past its deadline), once the auction has finished, and from a screen that didn't show the latest closed round.
- A stopped auction counts as finished everywhere, including the list, the sales sheet, the mail and People.
- Before a stop, the auctioneer confirms the tons sold and unsold, and that it can't be undone.
- A buyer is mailed when a round opens that needs their answer, again if they're still awaited when it gets more time after its deadline, and when the auction finishes.
- An auction has from 1 to 200 buyers. Anyone who is still waiting when round 1 opens is left out.
- The auctioneer is asked to confirm the start again only if the terms, the admitted buyers or their limits have changed.
- A buyer's limit caps what they may ask for in round 1, and so in every round.
- The auctioneer sees a waiting or declined buyer's limit, and can change it once they're admitted. Admit gives back the limit that was last set.
- Someone who has withdrawn isn't listed, and counts as not having entered, even if they have a limit.
- A buyer who was declined can't ask again, but an auctioneer can still admit them. Admit and Decline are refused if the screen didn't show the latest decision.
- Round 1 can't open before the start time in the terms, if they have one.
- Buyers are told each closed round's total demand only if the terms say so.
- Two buyers may have the same name, so the auctioneer's tables and the sales sheet give each buyer's email address too. The list of applicants shows each whole address, at any width from 320 pixels.
- Disabling an account leaves its tons, its answer, its standing price and its schedule as they are.
