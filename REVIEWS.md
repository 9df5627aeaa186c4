# Reviews

## 2027-01-09, at e95ac62
One bug, in the schedule's form. None was found in the server.

### Bug: the schedule's form mixes in steps that were saved elsewhere, and saves the mixture unasked
**Input.** The supply is 1,000 t, from $10. Ann is admitted, and has no schedule. She opens "Leave a schedule" on her laptop and on her phone.
1. On the laptop she types one step, 300 t up to $12.
2. On the phone she saves one step, 900 t up to $11.
3. Two seconds later she presses Save schedule on the laptop.
4. Round 1 opens, Bo and Cy ask for 50 t each, and it closes.

**The right answer.** Her schedule is 300 t up to $12, and she wins 300 t for $3,000. NOTES.md says "A save replaces whatever schedule the buyer has, even one from another device." That's what happens if she presses before the laptop has heard of the phone's save.

**What it did.** The phone's step appeared in the laptop's form, above her own, with no notice or mark. The first press saved both: 900 t up to $11, and 300 t up to $12. She wrote that schedule on neither device, and won 900 t for $9,000.

It also shows in these ways:
- **A removed step comes back.** She has 800 t up to $10.50, 700 t up to $11 and 500 t up to $13. She removes step 3 on the laptop, and the phone saves it with a price of $14. The laptop's Save should leave two steps. It saved all three, with 500 t up to $14.
- **With one device, a step is doubled.** She types 300 t up to $12 and saves, and the replies are lost for a minute. The form should still have her one step, but has it twice. A second press says that the earlier try was saved, and a third is refused with "Step 2 needs a price above step 1's $12.00." The saved schedule is right.

### For the owner to decide
Each of these was tried, and most are as NOTES.md or README.md says, but each could hurt someone. The supply is 1,000 t, and Ann, Bo and Cy ask for 800, 600 and 300 t at $10, unless it says otherwise.
1. **Rivals' ticks can sell a silent buyer all that they gave up.** At $11, Ann and Bo tick the box and ask for 300 t each, and Cy doesn't answer. Cy is sold all 300 t at $10, though his screen warned only of "some of the rest". The auctioneer's "Close without…" question doesn't say that a silent buyer can be sold anything.
2. **A buyer who ticked the box can still be sold the remainder.** All three tick it, and ask for 500, 400 and 0 t at $11. Cy is sold 38 t. This is the open question in NOTES.md.
3. **A disabled account's schedule goes on buying,** and its buyer can't sign in to remove it. Ann left 800 t up to $20 and was disabled in round 1. Her rivals asked for 600 t each, and then 100 t each at $19. She was sold 800 t for $15,200.
4. **A screen that was left open can bring back a standing price.** Ann answers with one of $20, and clears it on another device. The first screen's field still has $20, so changing only the tons there sets it again.
5. **The server's log says who used the box.** Each call's name is logged with its caller's id, as in `rounds/set_avoids_remainder caller m066…`, and a buyer's first use is a tick. That matters if an auctioneer also runs the server. A rival with an altered page could see when a tick was saved, but not whose it was or that it was a tick.
6. **Secured tons give away a lone rival's bid.** Ann asks for 800 t, Bo for 600 t and Cy for nothing. She secures 400 t, which tells her Bo's 600 t, even where the terms hide the total.
7. **The list says "Round 2 needs your answer" after the deadline,** when an answer is refused.

### What else was tried, and was right
- **The built server:** 300 random auctions of five buyers with ticks, some killed and restarted midway, with each buyer's sales sheet compared to sums worked out separately. Also 200 buyers for 1,500 rounds, where a round's 200 answers took under 6 s in all, and two auctioneers closing at once.
- **Odd input:** extreme round numbers, very long ids, names that look like formulas or have quotes and line breaks, a visitor's download, and inviting or registering an address that's taken or invited.
- **Mail:** with up to half of 60 addresses put off or refused by the relay, the rest had theirs within about 7 s.
- **The page:** numbers as typed in English, French and German, start times at a change of the clocks and in the year 9999, and limits that aren't numbers. Also double clicks, closing without 200 buyers on a phone, and the largest figures. Ticks, answers and more time were tried through outages, lost replies, reloads, Back or a restart.

## 2027-01-09, a second look, at ea5a31c
Two more bugs, both on a phone's screen. None was found in the server. The code hasn't changed since the review above, so its bug is still open. This one used the built server, and Chromium with its phone and touch emulation, but no real phone.

### Bug 1: scrolling down to the Answer button can change the tons that it sends
**Input.** The supply is 1,000 t. Ann, Bo and Cy ask for 800, 600 and 300 t at $10, and round 2 opens at $11. Ann opens it on a touch screen of 390 by 700. Her field has 800 t, which she wants to keep, and the Answer button is below the bottom of the screen.
1. She swipes straight up by 480 pixels to reach it. Her thumb starts at (132, 562), which is on the slider's track and nowhere near its handle.
2. She taps "Answer at $11.00".

**The right answer.** She asks for 800 t, since she only scrolled. A cut can't be undone once its round has closed, and if hers is the last answer, that can be at once.

**What it did.** The page scrolled, the field changed to 303, and 303 t was saved as her answer. The field and "You've asked for 303 t" were both off the top of the screen by then. All that showed it were the slider's handle and the gray text about her bill and "the other 497 t".

### Bug 2: on a phone, the auctioneer can't tell apart two applicants who have the same name
**Input.** Two people register as "Northern Roads", with accounts@northernroads.com and accounts@northernroads.net, and both ask to take part. The auctioneer opens the auction on a screen that's 390 pixels wide.

**The right answer.** Each row shows its whole address. NOTES.md says that the auctioneer is given the address because "two buyers may have the same name". Anyone can register under any name, and the buyers are fixed once round 1 opens.

**What it did.** Both rows read "Northern Roads" and "accounts@northernroad…", with the same avatar and an Admit button, and the rest of the address is nowhere on that screen. More is cut off at 430 pixels. At 768 and 1,280 it's whole.

### For the owner to decide
1. **On a slow link, an early press of Answer is dropped with no notice.** With the page's script not in the browser's cache, at 400 kbit/s, the form shows for about 3 s before it works. A press or a tick in that time saves nothing, and the screen goes on showing no answer. A typed 500 goes back to 800, with a notice, and the next press sends 800 t. Other screens drop early presses too. With the script cached, the press was taken.
2. **A bidder who is made an auctioneer can still look up and decline their rivals in other auctions.** While bidding against Bo, Ann was refused People. But she was sent his name, address and bids from an earlier auction, and declined him in a coming one.
3. **A disabled admin's invitation still works.** An admin invited a spare address as an admin, and was then disabled. The link still made a new admin.
4. **"Time to answer" goes back to 10 minutes at a reload.** The auctioneer had chosen 1 day, and the question before a round opens doesn't give its length.
5. **A name can garble the address beside it.** A buyer whose name ends in the invisible character U+202E shows in the auctioneer's Buyers table as "Bo(moc.elpmaxe@yc)".

### What else was tried, and was right
- **Upgrades:** auctions that were saved by 42aa87b, 8ac9e7e and 07f35f0, before the start, midway and finished. Each kept its sales, limits, standing prices and any schedule, and an old page that was left open could still answer.
- **Mail through a relay:** 16 titles with line breaks, control characters and other scripts, and addresses with capitals, accents or a formula's first sign. Each mail came once, and the sales sheet escaped those addresses.
- **Unsaved typing:** a schedule's draft after a closed tab, in a second tab or another auction, after a decline, and with another account on the device. Also the answer's field and slider after a reload or Back, and editing only the start time of terms that have odd spacing.
- **Tables:** sorting by money, filtering by a name full of punctuation, scrolling through 122 lots, and printing 42.
- **Load:** with 40 finished auctions of 200 buyers and 40 rounds saved, and 200 buyers asking for their screens twice a second, a round's 200 answers took 1.5 s in all.
- **Accounts:** an ADMIN_EMAIL that's already a buyer's doesn't make them an admin.
