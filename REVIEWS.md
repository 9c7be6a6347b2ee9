# Reviews

## 2027-01-08, after "Outings that are already booked"

I found two small bugs, both in keeping work, and none in the count.

### What I tried

All of it was on the released site in Chromium.

- 400 generated clubs, 240 of them with bookings, against a count that I wrote separately. Every card, total, bar, fare, balance and member left out agreed. The 102 suggestions that I accepted did what they said.
- 300 members, 60 outings and a budget of 1,000,000. The totals were right, and the longest pause was under half a second.
- Odd sums, dates and names, three other languages, and time zones on both sides of the date line.
- Files that were empty, cut short, newer, or edited by hand.
- Double clicks, Undo with a form open, two tabs booking at once, a tab of the last release beside this one, full storage, a killed browser, and a phone's width.

### Bugs

**1. A crash loses the slider and the switch, so the club comes back with another season.**

- *Input:* in a fresh browser, book Seal Cove in the example, slide to 100%, and turn on Spend what's left. The page shows 11 outings for $4,490, with nobody left out. Two seconds later, kill the browser (SIGKILL), and open the page again.
- *Right answer:* the same season. README.md's "Keeping the club" says that each change "outlasts a crash", and makes no exception for the slider or the switch, which it also covers.
- *What it did:* the booking was kept, but the slider was at 0% and the switch was off. It showed 9 outings for $4,480, with 3 left out, and no warning. A file that had just been opened lost its settings in the same way, in a kill 4 seconds later. After 10 seconds they were kept.

**2. Undo stops after 200 changes, and nothing says so.**

- *Input:* with a club of your own, choose Load the example, and Replace. Click 200 boxes in Members' ticks, and then Undo for as long as it's enabled.
- *Right answer:* your own club comes back. README.md says that changes "can be undone until the page is reloaded or another tab changes it". Each tick is a change, so entering 30 members' ballots can take 200.
- *What it did:* Undo was disabled after 200 steps, on the example, and the replaced club was gone. If the limit is wanted, README.md should give it.

### For the owner to decide

These follow the rules as they're written, but could hurt a club.

1. **One outing that everyone ticked lets the majority take every other weekend.** The budget is $4,500, at 100%. May 1, 8, 15 and 22 each have a $500 Summit that 17 ticked, and a $400 Stroll that 13 others ticked. One Stroll is chosen. Now book a $300 Picnic on April 24 that all 30 ticked. All four weekends go to Summits, the strollers' shares go unspent, and the page says "Everyone has an outing to join". Nobody is a newcomer any more. A picnic that the shares buy first does the same. Should members with just one outing have any claim on a date?
2. **A tab of the last release can still wipe the bookings, with the whole club.** Leave one open, and book an outing in a new tab. The old tab says that the club can't be read, suggests a reload, and offers Start again. That and Replace put the example in both tabs, with no Undo. It does ask first, and offers a file. But README.md says that such a tab "can't drop the bookings". Also, Save on a ballot that was open in the old tab closes it and saves nothing.
3. **A move that would take everyone can go unsuggested,** since only three are tried. The budget is $500, at 0%, and all outings are on May 1. Five members tick Peak ($400). Ann and Bo tick A, B and C ($450 each), and Lake ($50), which was entered last. They're left out, and nothing is suggested. Moving Lake to May 8 by hand leaves nobody out.
4. **The count says to move the slider when nobody has ticked anything,** though no setting would buy an outing.
