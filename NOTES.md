# Notes

## Open questions
None.

## Rules that must always hold
### Who may see and do what
- A visitor sees no auction, and may register as a buyer.
- A buyer sees every auction's terms, and may ask to take part. Once admitted, they see the prices, their own quantities and tons, and each closed round's total demand if the terms say so. They never see who their rivals are, or any one rival's figures.
- An auctioneer sets the terms, admits buyers, and opens and closes rounds. They see who has answered, but no quantity until its round has closed. Only an admin gives out roles.
- Nobody both bids in an auction and runs it. A buyer who is made an auctioneer stays a buyer in the auctions that they had entered, and can't see or change anyone's account until those have finished.
- Only a buyer can answer for themselves, in person or by a standing price or a schedule that they've set. Nobody else sees that price.
- No refusal gives away a bid that's hidden from the caller.

### The auction
- Round 1 opens at the opening price, with just the buyers who were admitted, and not before any start time in the terms. From then on the terms and the buyers are fixed, and the auction can't be deleted.
- A buyer's limit caps what they may ask for, in that auction alone. It outlasts withdrawing and being declined, and stays until an auctioneer who runs the auction changes or clears it.
- Each round's price is higher than the last, and doesn't change once it's announced. A deadline is never brought forward.
- A quantity that's sent for any round but the open one is refused, and so is one that comes after the deadline.
- A round isn't closed on a buyer who still has time to answer. It closes on the quantities that were sent, and a buyer who didn't answer falls to what they've secured, which counts as cutting back.
- An answer becomes a buyer's demand when its round closes. Their demand never rises, and never drops below what they've secured.
- When a round closes, each buyer has secured the supply less their rivals' combined demand, up to what they asked for. Any new tons cost that round's price. Secured tons keep their price, and are never taken away.
- Total sales never exceed the supply, and nobody is sold a ton at a price at which they didn't ask for it.
- An auction that isn't stopped ends in the first round in which demand fits. If that's round 1, everyone gets what they asked for, and the rest is unsold. Otherwise the whole supply is sold.
- An auctioneer who runs the auction may stop it between rounds, at any price. That changes nobody's tons or prices, and nothing is sold after it, not even a remainder. Its buyers and auctioneers see that it was stopped, and after which round, but only its auctioneers see the unsold tons. Anyone else learns only that it has finished.

### The remainder and the box
- The remainder costs the price of the round before the last. It's shared among those who cut back in the last round, even by silence, and nobody gets more than their cut.
- It goes first to those who haven't ticked the box when the last round closes. Those who have get only what's left once the others have their whole cuts back. Each group shares in proportion to its cuts, to within a ton. The box decides nothing else.
- Only a buyer ticks or clears their box. Nobody else learns of that, even after the finish, except through the tons that are finally sold.

### Schedules
- Only its buyer writes a schedule's steps. Nobody else learns anything of it, even after the finish, except through the answers that it gives, and no mail gives its figures.
- It answers exactly as its buyer would have by following it in person. At any price, it offers the tons of the first step whose price is at least that, and past its last step nothing. Its answer is that offer, lowered to the buyer's demand or raised to what they've secured.
- It answers whenever a round is taking answers and its buyer has none in: when the round opens, when it's saved, or when more time is given. Saving or removing it never changes an answer that's already in.
- It goes on hold if any term but the start time changes, or if its buyer is declined. A limit isn't one of the terms. It then answers nothing until its buyer saves it again, even if the change is undone.
- A buyer never has both a schedule and a standing price. Saving a schedule ends any standing price. While there's one, even on hold, an answer that comes with a standing price is refused.

### What a buyer's forms send
- The answer's form sends what it shows. Scrolling never changes that, and a field that the buyer hasn't edited never undoes a change that the screen has heard of.
- A saved schedule has exactly the steps that its buyer had in one form, and never a mixture of two.

## Other rules
### Before round 1
- Quantities are whole tons, up to 10,000,000. Prices are dollars and cents for a ton, up to $10,000.
- An auction has from 1 to 200 buyers. Anyone who is still waiting when round 1 opens is left out.
- A buyer who was declined can't ask again, but an auctioneer can still admit them. Admit and Decline are refused if the screen didn't show the latest decision.
- The auctioneer sees a waiting or declined buyer's limit, which Admit gives back, and can change it once they're admitted. Someone who has withdrawn isn't listed, and counts as not having entered, even if they have a limit.
- A former auctioneer may bid if another admits them, even in an auction whose applicants and limits they've seen or decided.
- Two buyers may have the same name, so the auctioneer's tables and the sales sheet give each buyer's email address too. The list of applicants shows each whole address, at any width from 320 pixels.
- The auctioneer is asked to confirm the start again only if the terms, the admitted buyers or their limits have changed.

### Rounds
- A round opens with from one minute to one week to answer. It never closes by itself. After its deadline the auctioneer closes it or gives more time, so an outage needn't cost anyone their place.
- A buyer may correct an answer, up or down, while the round is taking answers. But a round in which nobody is awaited can be closed at once.
- A standing price has to be above the current price, or the answer that it comes with is refused. Stopping it leaves any answer that it has already given. The auctioneer sees its answers come in at once, so can tell that it hasn't been passed.
- The box starts unticked, is saved at once, and stays until its buyer changes it. Any of the auction's buyers can do that from round 1 until the finish, even after a deadline or once they've stopped bidding. It isn't an answer.
- The remainder's odd tons go by the order in which the buyers who share it registered, so one can go to the smaller cut.
- Before a stop, the auctioneer confirms the tons sold and unsold, and that it can't be undone. It's refused while a round is open, even past its deadline, and from a screen that didn't show the latest closed round. A stopped auction counts as finished everywhere.

### Schedules
- A schedule has 1 to 20 steps, of at least 1 t. From step to step, prices rise and tons fall. The last price can't be below the latest round's, or before round 1 the opening price. A refusal names the step.
- A buyer has one schedule at most in each auction, and a save replaces it, even if it came from another device. They can save or remove it while they're waiting or admitted, until the auction finishes or starts without them. Withdrawing removes it. A declined buyer sees theirs on hold, and can't remove it.
- Saving a schedule is refused from a screen whose terms are out of date, start time aside. If they change while its form is open, the first press is stopped too.
- A buyer may correct a schedule's answer in person, and it carries on in the next round. Their screen says when the two differ.

### Forms, warnings and mail
- Each of the answer's two fields follows what's saved, unless it has an unsent edit, which stays for that round. An edit that comes to match what's saved no longer counts as one. Saving a schedule drops an unsent standing price.
- The answer's slider is for a mouse or the keys. A device with a touch screen doesn't have it, even if it has a mouse too.
- The schedule's form follows the saved schedule until its buyer changes anything in it, even if they change it back. From then until Save or Cancel, only they change its steps, which stay on the device for that account, even across a reload.
- The mail and the screens warn a buyer that they may be sold some or all of the tons that they give up, even if they don't answer, and even if they've ticked the box. From round 2 on, the question before closing without a buyer says so too.
- A buyer is mailed when a round opens that needs their answer, again if they're still awaited when it gets more time after its deadline, and when the auction finishes.
- The form for editing the terms always warns of the hold, and each buyer whose schedule the new terms put on hold is mailed. That mail is dropped if, before it can go, the schedule is saved again or removed, or the auction has finished.
