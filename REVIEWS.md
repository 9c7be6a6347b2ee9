# Reviews

## 2027-01-08, after "Outings that are already booked"

I found two small bugs, both in keeping work, and none in the count.

### What I tried

All of it was on the released site in Chromium.

- 400 generated clubs, 240 of them with bookings, against a count that I wrote separately. Every card, total, bar, fare, balance and member left out agreed. The 102 suggestions that I accepted did what they said.
- 300 members, 60 outings and a budget of 1,000,000. The totals were right, and the longest pause was under half a second.
- Odd sums, dates and names, three other languages, and time zones on both sides of the date line.
- Files that were empty, cut short, newer, or edited by hand.
- Double clicks, Undo with a form open, two tabs booking at once, a tab of the last release beside this one, full storage, a killed browser, and a phone's width.

### Bugs

**1. A crash loses the slider and the switch, so the club comes back with another season.**

- *Input:* in a fresh browser, book Seal Cove in the example, slide to 100%, and turn on Spend what's left. The page shows 11 outings for $4,490, with nobody left out. Two seconds later, kill the browser (SIGKILL), and open the page again.
- *Right answer:* the same season. README.md's "Keeping the club" says that each change "outlasts a crash", and makes no exception for the slider or the switch, which it also covers.
- *What it did:* the booking was kept, but the slider was at 0% and the switch was off. It showed 9 outings for $4,480, with 3 left out, and no warning. A file that had just been opened lost its settings in the same way, in a kill 4 seconds later. After 10 seconds they were kept.

**2. Undo stops after 200 changes, and nothing says so.**

- *Input:* with a club of your own, choose Load the example, and Replace. Click 200 boxes in Members' ticks, and then Undo for as long as it's enabled.
- *Right answer:* your own club comes back. README.md says that changes "can be undone until the page is reloaded or another tab changes it". Each tick is a change, so entering 30 members' ballots can take 200.
- *What it did:* Undo was disabled after 200 steps, on the example, and the replaced club was gone. If the limit is wanted, README.md should give it.

### For the owner to decide

These follow the rules as they're written, but could hurt a club.

1. **One outing that everyone ticked lets the majority take every other weekend.** The budget is $4,500, at 100%. May 1, 8, 15 and 22 each have a $500 Summit that 17 ticked, and a $400 Stroll that 13 others ticked. One Stroll is chosen. Now book a $300 Picnic on April 24 that all 30 ticked. All four weekends go to Summits, the strollers' shares go unspent, and the page says "Everyone has an outing to join". Nobody is a newcomer any more. A picnic that the shares buy first does the same. Should members with just one outing have any claim on a date?
2. **A tab of the last release can still wipe the bookings, with the whole club.** Leave one open, and book an outing in a new tab. The old tab says that the club can't be read, suggests a reload, and offers Start again. That and Replace put the example in both tabs, with no Undo. It does ask first, and offers a file. But README.md says that such a tab "can't drop the bookings". Also, Save on a ballot that was open in the old tab closes it and saves nothing.
3. **A move that would take everyone can go unsuggested,** since only three are tried. The budget is $500, at 0%, and all outings are on May 1. Five members tick Peak ($400). Ann and Bo tick A, B and C ($450 each), and Lake ($50), which was entered last. They're left out, and nothing is suggested. Moving Lake to May 8 by hand leaves nobody out.
4. **The count says to move the slider when nobody has ticked anything,** though no setting would buy an outing.

## 2027-01-08, a second look

I found two more bugs, both after a save has failed. The first loses work that was saved. The code hasn't changed since the review above, so its bugs are still open.

### What I tried

All of it was on the released site in Chromium. I read the count and its claims, but didn't compare it with another count again.

- A failed save together with a second tab, storage that's blocked or cleared, three crashes in a row with two tabs reopening at once, and a crash after Undo.
- Coming Back to the page after another tab changed the club, plain HTTP, and two copies of the site on one host.
- Replacing a club and getting it back, and loading the example over an old release's club.
- Sums and dates typed a key at a time, held keys, double taps, languages with other calendars, and names that look alike.
- Files with a byte order mark, another encoding, huge ids, stray ticks, deep nesting, or the same club twice.
- The table, sorted and searched. With 300 members and 60 outings, its last rows showed the right ticks, and the longest pause there or in The count was 0.6 seconds.

### Bugs

**1. A tab that once failed to save erases what another tab has saved since.**

- *Input:*
  1. Open the example in tab A. Fill the site's storage from another page on the same host.
  2. In A, add the member Ed. A warns that it couldn't save.
  3. Free the storage, and open tab B. Book Seal Cove there, and add the member Gus. Both are saved, and B shows 9 outings for $4,480.
  4. Go back to A, and tick Heron Marsh for Ed.
- *Right answer:* the booking and Gus are kept, or the page asks which club to keep. README.md says that "a change isn't made if another tab has meanwhile changed what it would write over". Without step 1's full storage, all three changes are kept.
- *What it did:* A never showed B's changes, and its tick saved its own club over them. Its warning went away, and neither tab said anything. Both then had no Gus and nothing booked, and B showed 8 outings for $4,440, without Seal Cove, whose bus is hired. B's Undo was disabled, and neither A's Undo nor a reload brought them back.

**2. A reload takes a setting that couldn't be saved, without asking.** This one is small.

- *Input:* with the storage full, and the example at 100%, turn on Spend what's left. The page shows 11 outings for $4,420. Reload.
- *Right answer:* what an unsaved tick gets. README.md says that "a warning stays up and offers a file", and that "the browser asks before a reload takes changes that couldn't be saved".
- *What it did:* a notice said "Your changes couldn't be saved on this device", but offered no file. The reload didn't ask, and gave 9 outings for $3,780. With a smaller club, a slider that had been moved to 100% went back to 0% in the same way.

### For the owner to decide

These break no written rule, but could hurt a club.

1. **In a table that's sorted by Can join, the next tick can go to another member.** In the example at 0%, sort by Can join, which puts Bea Okafor first. Tick Raven Crag for her, and then click The Sawteeth in the same row. Her row has already moved down, so Elsa Lind gets that tick, and is counted as having an outing. Should rows stay put while they're being ticked?
2. **Undo after opening the wrong file brings back the club, but not its season.** In the example, book Seal Cove, slide to 100%, and turn the switch on. That's 11 outings for $4,490, with nobody left out. Open a file that was saved at 0% with the switch off, and Undo. Now it's 9 outings for $4,480, with 3 left out, and nothing says what the settings were. The tickets put both outside Undo.
3. **A suggested move doesn't say which outing it moves when several share a name.** Take the four Summits and four Strolls in the first case of the review above, with no picnic, at 0%. The page suggests "Move Stroll to May 29", and moves May 1's without asking about its ticks. The count gives the date in such a case.
4. **An apostrophe can give one person two shares.** "Pat O'Neil" and "Pat O’Neil", with the curly one that phones often type, are both accepted.
5. **Two copies of the site on one host share one club.** A club opened at /a/ shows at /b/ too, so two groups that each publish a copy there can't be planned in one browser.
