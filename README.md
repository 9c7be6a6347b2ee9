# A Season Everyone Hikes

This web page helps a hiking club choose its outings for a season. In a plain vote the keen walkers win every weekend, and the program is all summits. Here the members tick the outings that they would join, and each holds an equal share of the bus budget, which pays only for what that member ticked. A slider trades money between those shares and a plain vote, and the page shows who is left with nothing to join.

The page has no server, and keeps the club in your browser. It's written in Stet, whose pages are experimental, and has been tried only in Chromium.

## Starting it

You need Stet, and Node 22.15 or later. Run this in the project's folder, and then open http://127.0.0.1:8080.

    stet run --watch

To put the page on a website, run `stet release`, and copy the folder site/dist there.

## An example

In a browser that hasn't been here before, the page opens on a made-up club of 30 members, with a budget of $4,500.

1. At first all of the money goes to the vote, which chooses **8 outings for $4,440.** They are all summits, and 12 of the 30 members have nothing to join.
2. Move the slider to 100%, which puts all of the money in equal shares. The season is now **9 outings for $3,780,** and nobody is left out.
3. Turn on **Spend what's left,** beside the unspent sum. The season is now **11 outings for $4,420.**

## Planning your own season

1. Open the **Club** menu, and choose **New club…** Enter its name, bus budget and currency, and save.
2. Under **The season,** choose **Add an outing** for each walk that you might run, and enter its name, date, cost and terrain. If its bus is already hired, tick **Already booked.**
3. Under **Members' ticks,** choose **Add a member** for each person, and tick the outings that they would join. You can change a tick in the table later, or click a name to open that member's ballot.
4. Move the slider. The bars over it show how many members each setting leaves with nothing. The more outings a member can join, the higher they stand on the mountain, and a click on a hiker opens their ballot.
5. Go back to **The season,** which has the program, those who are left out, and any suggestions that would leave fewer out. Click an outing to see who pays what or why it wasn't chosen, or to edit it. If much of the budget is unspent, try **Spend what's left.**
6. If someone asks how the season was chosen, show them **The count.** It goes through the purchases one at a time, with every share as it's spent.
7. In the **Club** menu, choose **Copy the program,** and paste it into a message to the club. It has each chosen outing, with its date, its cost and who would join it. **Save to a file** keeps a copy of the club that any browser can open.

## What's proved, and what's only tested

These three rules are proved for every club, wherever the slider is, and with Spend what's left (the switch) on or off.

- **A member's share pays only for outings that the member ticked, and never goes below zero.**
- **The chosen outings never cost more than the budget.**
- **Two outings on the same date are never both chosen.**

It's also proved that every booked outing is in the season, that the count follows [the method below](#how-outings-are-chosen), that the reason found for each outing is true, and that an edit changes just what it names. [The proofs in detail](#the-proofs-in-detail) has the whole list.

The proofs cover the working out, and not the page around it.

- **All that the page shows is only tested,** and so is its handing of the current club, slider and switch to the count. Tests read back its figures, lists and drawings, mostly for small clubs that were counted by hand. After random clicks and edits, [audit.tests](site/src/audit.tests) checks the three rules above from just what's on the screen.
- **Undo, files and most of saving are only tested.** In [two_tabs.tests](site/src/two_tabs.tests), two tabs take random steps while the storage fills and empties, and what they show is compared with what's saved. A test only imitates a crash, and a real one was tried by hand.
- **The search for suggestions is only tested.** So is finding which outings share a name, and whether the bookings leave nothing to count.

In case a claim misstates the method, [model.tests](site/src/model.tests) also counts generated clubs by passing a hat round a cent at a time, and compares every choice, top-up, fare, payment and balance.

A club's limits, its members' different names, its ids and the rules for its bookings are part of its type. They are checked whenever a club is read from a file or from the browser, or made in any way that isn't proved to keep them.

## The rules

### How outings are chosen

Booked outings come first, and their cost comes off the budget before any shares are made.

1. The slider's part of what's left is divided equally among the members, rounded down to a cent.
2. An outing's *fare* is the least that covers its cost if each supporter pays that much, or all they have if that's less. Where a cost doesn't divide evenly, the members who were entered first pay a cent less.
3. In each round, an outing's *newcomers* are its supporters who ticked nothing booked, and nothing bought so far. An outing *waits* that round, even if it's free, when another on its date has more newcomers and can be afforded by its own supporters. A free outing that has no newcomers is left to the vote if another on its date has more ticks, affordable or not. In either case, the outing is *passed over*.
4. Of the outings that have a free date and aren't passed over, the one with the lowest fare is bought, and this repeats until there's none. Ties go to more ticks, then the earlier date, then the first entered. If the shares start empty, they buy nothing here, not even a free outing.
5. The rest of the budget goes to the vote, which takes the most ticked outings that fit and have a free date. Ties go to the cheaper, then the earlier, then the first entered.

If the switch is on, *top-up rounds* follow. It starts off.

6. The *unspent money* is the budget less the cost of everything chosen so far. A *candidate* is a ticked outing on a free date that costs no more than that. The rounds end when there's none.
7. A candidate's *top-up* is the least whole number of cents, perhaps zero, that would let its supporters cover its cost if it were added to every member's balance.
8. The candidate with the most newcomers is bought. Here, those are supporters who ticked nothing chosen so far, counting booked outings and the vote's. Ties go to the smaller top-up, then the lower fare after its top-up, more ticks, the earlier date, and the first entered.
9. Every member gets that top-up, supporter or not, and keeps it for later rounds. The supporters then pay as in step 2.

These things follow from the method.

- **With the switch off, money that's left in a share stays unspent,** since the vote would spend it on outings that its owner didn't tick. So a season can cost well under the budget, and more money in shares doesn't always leave fewer out.
- **The shares go before the vote,** even where that costs a popular outing its date. At 5%, one member's free stroll takes its date from a $500 summit that 29 ticked, since their shares can't afford it. No outing is paid for by both, though top-up rounds spend what either left.
- **A top-up is leave to spend, not new money.** The balances may come to more than the club has, so the page never presents their total as unspent money.
- A top-up round may hire a bus for one newcomer, ahead of an outing with many more ticks.

### Members and outings

- A club can have 300 members, 60 outings and a budget of 1,000,000.
- A member who ticks nothing still holds a share, and counts as left with nothing.
- **No two members have the same name,** and a form or a file that repeats one is refused. Case, extra spaces and characters that can't be seen don't make a name different, but a straight and a curly apostrophe do.
- **Saving a ticked outing with a new date or terrain asks whether to keep its ticks or clear them,** and says how many there are. No other edit asks. Back or Escape returns to the form and saves nothing, and one Undo takes back the edit and the clearing together.
- Cancel and Escape drop a form's entries without asking.
- The last 200 changes to the club can be undone, until the page is reloaded or another tab changes the club. The slider and the switch aren't part of the club, so Undo, a new club and the example leave them alone.

### Booked outings

- **A booked outing is always in the season,** even if nobody ticked it, and no other outing gets its date. Its supporters aren't left out.
- **Booked outings never cost more than the budget together, and no two share a date.** A form refuses a booking, a cost, a date or a budget that would break this, says why, and saves nothing. A file that breaks it is refused too.
- The mark is part of the club, so it's saved and undone like any other change. A booked outing can be edited or removed, but no suggestion moves it or clears its mark.

### What the page shows

- Everything that shows the season, or what a change would do to it, includes the booked outings, and the top-ups if the switch is on. The spending line gives the booked sum separately.
- The count lists booked outings first, by date and without round numbers. Each of the shares' rounds names the outings that had a lower fare but were passed over, and says why. Top-up rounds follow the vote, and are numbered on from the purchases.
- If the shares buy nothing, The count says to move the slider, unless that's at 100% or the bookings leave nothing to count. With no outings, it says to add some, and so does the mountain.
- With the switch on, the receipt of an outing that's too dear compares its cost with the unspent money, and a ballot gives the member's top-ups beside their starting share.
- A member who is left with nothing is shown with the first three outings that they wanted, by date, and a count of the rest. The mountain's key explains the grey hikers, who ticked nothing, when there are any.
- **When the club's outings aren't all in one year, every date shown has its year.** The copied program always has it.
- The count and a suggested move give an outing's date if another has its name, as in "Move Stroll from May 1 to May 29". Names are compared as members' are.
- **A tick moves no row of the table,** nor does its Undo or Redo, a ballot's tick or another tab's, though the Can join numbers change at once. A click on a heading sorts afresh, and so do the slider, the switch, and any other change to the members, the outings or the budget.

### Suggestions

- While Spend what's left is off, it's suggested whenever it would leave fewer out.
- **Each suggestion names the members who have an outing now and would have none.** It gives the first three in the order entered, and a count of the rest.
- A suggested move keeps the ticks without asking, and says that it counts on those members still coming.

### Saving, and other tabs

- **Each change to the club, the slider or the switch is saved in the browser at once,** and outlasts a crash. If it can't be saved, a warning at the foot of the window offers a file, and stays up until all that's shown is saved. The next change tries to save everything.
- The browser asks before a reload takes unsaved changes, or a form's entries.
- **If a tab has unsaved changes to the club, and another tab saves the club, the first asks which to keep,** and offers its own as a file. It asks even if it can't read the other club, but not if the two are the same or the storage was cleared. The tab still works while it's asking, but saves nothing. Keeping the other tab's club drops all that this one couldn't save.
- The tabs share the slider and the switch, and the later choice counts. So a setting that couldn't be saved gives way, without a question, to one that another tab saves afterward.
- A change isn't made if another tab has meanwhile changed what it would write over, nor a tick if that outing was changed or that member replaced. Nor are an outing's ticks cleared if they have changed since the page asked. A dialog says so, and the table and the suggestions just show the club as it now is.
- A saved club that can't be read is left alone until someone chooses to start again, and can be saved to a file just as it is.

### Files

- **A file keeps the slider and the switch,** so it shows the same season in any browser. A setting between the slider's stops is kept as it is. A file with no setting leaves the slider where it is, and one with no switch turns that off. A file that's refused or declined changes nothing.
- A file is refused if its setting isn't a whole number from 0 to 100, if its switch isn't true or false, or if it has a key that a club doesn't, such as a misspelled one.

### Earlier releases

- Earlier releases' clubs and files open, and those from before bookings have nothing booked.
- If an earlier release left two members with one name in a browser, nobody is dropped, since they may be two people. The second Ann shows as "Ann (2)", and holds a share until she's removed.
- Releases that couldn't keep the slider and the switch through a crash saved them elsewhere. Each of those settings counts until it's changed here, and from then on the two releases have their own.
- **A release from before bookings can't read a club or a file that this one saved,** so an edit in its tab can't drop the bookings. In an open tab or after a rollback, it says that the club can't be read, and leaves it alone. Its Start again does replace the whole club, after asking. The oldest releases kept the club elsewhere, and show it as they last saved it.

## Limits

- **Once everyone has an outing, nobody is a newcomer, so a majority can take every other date.** Say that 17 members want a summit and 13 want a stroll on each of four weekends. If all 30 also ticked a booked picnic, all four weekends go to the summits.
- Only three moves and five budgets are tried, so a helpful change can go unsuggested.
- Two outings with one name and one date read alike.
- The list of what someone wanted has no dates.
- An older release's tab that's still open can overwrite another tab's work after a failed save.
- A browser keeps one club for each host, so two copies of the site on one host share it.
- On a phone, a tick can change the height of the mountain's caption. The page counts on the browser to scroll by as much, which Chromium does.

## The proofs in detail

**The count** is proved in `season`, `fairness` and `top_ups`. It always ends, and never panics.

- It follows steps 1 to 9, with their ties. Every purchase's payments add up to its cost, and every member ends with their share and the top-ups, less what they paid.
- Nobody's share or top-up pays for a booked outing, and nor does the vote. No other outing is chosen unless somebody ticked it.
- A ticked outing's date is never left empty if the shares' rounds left its supporters enough to pay for it.
- Turning the switch on removes no outing and changes no earlier payment, so it leaves nobody newly out.
- Say that a group who are left with nothing all ticked one outing, and their own shares, if above zero, would have paid for it. Then its date is booked, or the shares gave it to an outing with at least as many newcomers as the group has members.
- The shares give a free outing the date of a more ticked one only if it's somebody's first outing.
- Those who are counted as left out are just those who ticked none of the chosen outings.

**What's said about a count** is proved in `outcome`, `rounds`, `sweep`, `remedies` and `club`, though a panic isn't ruled out.

- The reason for each outing is true, and so are any sums or rival in it. A receipt has its own outing's fare, payments and any top-up.
- The replay has a round for each purchase, in order, with the balances as they then stood. A round of the shares has the true runner-up, and just the affordable outings that were passed over, each with its fare and a true reason. A top-up round has its true newcomers, top-up and unspent money.
- Each bar and each suggestion leaves out as many as it says, and the suggested setting is the best of the bars. A suggested move or budget leaves out fewer than now, and names the right members. The names on a suggested setting are only tested, and so is when the switch is suggested.
- The calendar has every outing once, by date. Whether a club spans years, and how many outings a member can join, are worked out rightly.

**Changes to a club** are proved in `edits`, `remedies` and `old_club`. That a form passes on what was entered is only tested.

- An edit or a suggestion changes just what it names, and no suggestion lowers the budget or moves a booked outing. A new outing has no ticks, and removing or clearing one takes all of its ticks and no others.
- Just a new date or terrain puts an outing's ticks in question. That the form then asks is only tested.
- An edit is refused, and changes nothing, just when the club is full, the name is taken, the bookings wouldn't fit, or what it would replace has changed.
- No edit of a member, a tick or an outing panics, or repeats a member's name or an id. Which spellings count as one name is only tested.
- Upgrading a club from before bookings changes only repeated names, books nothing, and never panics. That it ends is only tested, as is the step from the first release to the second.

**Saving** is proved in part, in `kept` and `app`. That a tab looks for another's save before each of its own, and then warns or asks, is only tested.

- A tab that finds another's save keeps any unsaved club of its own, which isn't then due to be saved, and otherwise takes the other's. A setting that another tab has changed replaces this tab's, and an unsaved one otherwise stays.
- All saving goes through one function, and only to the area of storage that's meant to outlast a crash.

## The code

    stet test     # runs the tests, which need Chromium
    stet prove    # proves the claims

It's all in site/src. Begin with `plan` in [season.stet](site/src/season.stet), whose claims are the rules of the count.

| Subject | Files |
|-|-|
| The club, and changes to it | `club`, `edits` and `example` |
| The count | `season`, with its parts `totals` and `fairness`, and `shares`, `fares`, `vote` and `top_ups` |
| What's worked out from a count | `outcome`, `rounds`, `sweep`, `remedies` and `camps` |
| The page's state | `planner` has the club and its season, `history` has Undo, `bars` counts the slider's bars, and `dialogs` says which is open |
| The browser's storage | `saving` says when a tab saves, `kept` tracks what's unsaved, and `old_club` reads earlier releases' clubs |
| Files and the clipboard | `transfer` and `club_file` |
| The wording of sums, dates, titles and findings | `words`, though a sentence that belongs to one view is in that view |
| The views | `app` is the page, and the other files are what it draws |

A module's tests are in the .tests file of the same name. `full_storage`, `unreadable_club` and `two_tabs` test saving when it goes wrong. The tests share their clubs in `fixtures`, and their steps in `pages` and `overwrites`. Keep `model.tests`, `audit.tests` and every spec function apart from the code that they check, so that one slip can't change both.

After a change to a saved type, `stet check` can take a minute and then ask for `stet accept … Club:same`, since it can't tell that the loops in `old_club` still do what they did.

The page uses Stet's look, data table, tabs, dialogs, menus, toasts, tooltips, shortcuts, uploads, avatars, icons and undo. It leaves out two parts that might have fitted.

- It doesn't use the combobox's MultiSelect, since a ballot should show every outing, ticked or not, with what the member pays for it.
- It doesn't use the data table's grid, which edits a row's fields as text. A tick is one click, in a column that's made as the page runs.
