# A Season Everyone Hikes

A web page that chooses a hiking club's outings by giving every member an equal share of the bus budget, so that a keen majority can't spend it all. Dates are shared too, in favor of those who have nothing yet. It has no server, and keeps the club in the browser. It's written in Stet, whose pages are experimental, and has been tried only in Chromium.

    stet run --watch    # serves it at http://127.0.0.1:8080
    stet test           # needs Node 22.15 or later, and Chromium
    stet prove
    stet release        # writes the site to site/dist

## Using it

It opens on an example club, in which a plain vote picks eight summits and leaves twelve members at the bus stop. **Move the slider** to trade money from the vote into equal shares. The more outings a member can join, the higher they stand on the mountain. The bars over the slider show how many each setting leaves with nothing.

- **The season** has the program, who is left out, and changes that would leave fewer out. Click an outing to see who pays what or why it wasn't chosen, or to edit it. **Spend what's left,** beside the unspent sum, finishes the season with top-up rounds.
- **Members' ticks** is the table of who would join what. A name, or a hiker on the mountain, opens that member's ballot.
- **The count** goes through the purchases one at a time, with every share as it's spent. A round names each outing that had a lower fare but was passed over, and says why. Any top-up rounds follow the vote, numbered on from the purchases.
- **Club** starts your own club, saves it to a file, or copies the program as text. The last 200 changes to the club can be undone, until the page is reloaded or another tab changes it.

These rules cover what the page asks and says.

- **Saving a ticked outing with a new date or terrain asks whether to keep its ticks or clear them,** and says how many there are. Back or Escape returns to the form, and saves nothing. One Undo takes back the edit and the clearing together. A new name or cost doesn't ask.
- **A tick moves no row of the table,** nor does its Undo or Redo, a ballot's tick or another tab's. The Can join numbers still change at once. A click on a heading sorts afresh by the current numbers, and so do the slider, the switch, and any other change to the members, the outings or the budget.
- A suggested move keeps the ticks without asking, and says that it counts on those members still coming.
- **Each suggestion names the members who have an outing now and would have none:** the first three in the order entered, and a count of the rest.
- **When the club's outings aren't all in one year, every date shown has its year.** The copied program always has it.
- While Spend what's left is off, it's suggested whenever it would leave fewer out. While it's on, the mountain, the bars, the other suggestions, the table and the copied program all count with it.
- With the switch on, the receipt of an outing that's too dear compares its cost with the unspent money, and a ballot gives the member's top-ups beside their starting share. A new club or the example leaves the switch as it is.
- The count gives an outing's date wherever another outing has its name, and so does a suggested move: "Move Stroll from May 1 to May 29". Names are compared as members' are.
- A member who is left with nothing is shown with the first three outings that they wanted, by date, and a count of the rest.
- With no outings, the mountain and The count say to add some. The mountain's key explains the grey hikers, who ticked nothing, when there are any.

## Outings that are already booked

If a bus is hired before the ticks are all in, tick **Already booked** on its outing's form, and no recount will drop it.

- **A booked outing is in the season wherever the slider and the switch are,** even if nobody ticked it. No other outing gets its date.
- **The club pays for it before any shares are made,** so no share or top-up does. The slider divides the rest of the budget.
- Its supporters have an outing. They aren't left out, and they aren't newcomers in any round.
- The spending line gives the booked sum separately, and The count lists booked outings first, by date, without round numbers. Everything else that shows the season includes them.
- **Booked outings never cost more than the budget together, and no two share a date.** A form refuses a booking, a cost, a date or a budget that would break this, says why, and saves nothing. A file that breaks it is refused too.
- The mark is part of the club, so it's kept in the browser and in files, and Undo takes it back. Setting or clearing it doesn't ask about ticks.
- A booked outing can be edited or removed, and a new date or terrain asks about its ticks as usual. No suggestion moves it or clears its mark.

## How outings are chosen

Booked outings come first, and their cost comes off the budget.

1. The slider's part of what's left is divided equally among the members, rounded down to a cent.
2. An outing's *fare* is the least that covers its cost if each supporter pays that much, or all they have if that's less. Where a cost doesn't divide evenly, the members who were entered first pay a cent less.
3. In each round, an outing's *newcomers* are its supporters who ticked nothing booked, and nothing bought so far. An outing *waits* that round if another on its date has more newcomers, and can be afforded by its own supporters. That goes for free outings too. And the shares never take a free outing that has no newcomers if another on its date has more ticks, affordable or not. It's left to the vote. In either case, the outing is *passed over*.
4. Of the outings that have a free date and aren't passed over, the one with the lowest fare is bought, and this repeats until there's none. Ties go to more ticks, then the earlier date, then the first entered.
5. The rest of the budget goes to the vote, which takes the most ticked outings that fit and have a free date. Ties go to the cheaper, then the earlier, then the first entered.

If **Spend what's left** is on, *top-up rounds* follow. It starts off.

6. The *unspent money* is the budget less the cost of everything chosen so far. A *candidate* is a ticked outing on a free date that costs no more than that. The rounds end when there's none.
7. A candidate's *top-up* is the least whole number of cents, perhaps zero, that would let its supporters cover its cost if it were added to every member's balance.
8. The candidate with the most newcomers is bought. Here, those are supporters who ticked nothing chosen so far, counting booked outings and the vote's. Ties go to the smaller top-up, then the lower fare after its top-up, more ticks, the earlier date, and the first entered.
9. Every member gets that top-up, supporter or not, and keeps it for later rounds. The supporters then pay as in step 2.

The method has these limits and details.

- **A top-up is leave to spend, not new money.** The balances may come to more than the club has, so the page never presents their total as unspent money. An outing that its supporters' balances would cover is still too dear if it costs more than is unspent.
- **A top-up round may hire a bus for one newcomer,** ahead of an outing with many more ticks.
- **With the switch off, money that's left in a share stays unspent.** Handing it to the vote would spend it on outings that its owner didn't tick. So a season can cost well under the budget ($3,780 of $4,500 in the example, with everything in shares), and more money in shares doesn't always leave fewer out.
- **The shares go before the vote,** even where that costs a popular outing its date. At 5% in shares, one member's free stroll takes its date from a $500 summit that 29 ticked, since their shares can't afford it. No outing is paid for by both, though top-up rounds spend what either left.
- A member who ticks nothing still holds a share, and counts as left with nothing.
- Empty shares buy nothing without a top-up, not even a free outing.
- A club can have 300 members, 60 outings and a budget of 1,000,000.
- **No two members have the same name,** which would give one person two shares. Case, extra spaces and characters that can't be seen don't make a name different, but a straight and a curly apostrophe do. A form or a file that repeats a name is refused. If a browser saved such a club before this was checked, nobody is dropped, since they may be two people. The second Ann shows as "Ann (2)", and holds a share until she's removed.

## Keeping the club

- Each change to the club, the slider or the switch is saved in the browser at once, and outlasts a crash. If it can't be saved, a warning at the foot of the window offers a file, and stays up until all that's shown is saved.
- **If a tab has unsaved changes to the club, and another tab saves it, the first asks which club to keep,** and offers its own as a file. The question isn't a dialog, so that its club can be looked through first. The tab saves nothing until that's answered. Keeping the other tab's club drops all that this one couldn't save. There's no question if both have the same club, or if the storage was cleared.
- The tabs share the slider and the switch, and the later choice counts. So a setting that couldn't be saved gives way to one that another tab saves afterward, without a question.
- If no other tab has saved the club, the next change saves everything without asking.
- The browser asks before a reload takes changes that couldn't be saved, or a form's entries. Cancel and Escape drop a form's entries without asking.
- A change isn't made if another tab has meanwhile changed what it would write over, nor a tick if that outing was changed or that member replaced. Nor are an outing's ticks cleared if they have changed since the page asked. A dialog says so, and the table and the suggestions just show the club as it now is.
- A browser keeps one club for each host, so two copies of the site on one host share it.
- A saved club that can't be read is left alone, and can be saved to a file just as it is, until someone chooses to start again. A tab that has unsaved changes asks which to keep instead.
- **A saved file keeps the slider's setting,** so it shows the same season in any browser. Opening it sets the slider, which Undo doesn't move back. A setting between the slider's stops is kept as it is. A file with no setting leaves the slider where it is, and so does one that's refused or declined.
- **Spend what's left is kept as the slider is:** in the browser and in files, outside Undo. A file without it turns it off, so that the file's season doesn't change. A file that's refused or declined leaves it alone.
- A file is refused if its setting isn't a whole number from 0 to 100, if its switch isn't true or false, or if it has a key that a club doesn't, such as a misspelled one.
- Earlier releases' clubs and files open, and those from before bookings have nothing booked. The slider and the switch that an earlier release saved each count until they're changed here. From then on, this release and an earlier one each have their own.
- **A release from before bookings can't read a club or a file that this one saved,** so an edit in a tab that was left open can't drop the bookings. That tab's Start again does replace the whole club, after asking. After a rollback, such a release says that the club can't be read and leaves it alone. The oldest releases kept the club elsewhere, and show it as they last saved it.

## Limits

- **Once everyone has an outing, nobody is a newcomer, so a majority can take every other date.** One picnic that the whole club ticked is enough.
- Two outings with one name and one date read alike.
- The list of what someone wanted has no dates.
- An older release's tab that's still open can overwrite another tab's work after a failed save.

## What's proved

These hold for every club, wherever the slider is, and with Spend what's left (the switch) on or off. The proofs cover the working out. That the page hands it the current club, slider and switch, and then shows and saves its answers, is only tested.

**The count,** in [season.stet](site/src/season.stet) and [top_ups.stet](site/src/top_ups.stet). The first three include top-ups and booked outings.

- **A member's share pays only for outings that the member ticked, and never goes below zero.**
- **The chosen outings never cost more than the budget.**
- **Two outings on the same date are never both chosen.**
- **Every booked outing is in the season, and no share, top-up or vote pays for it.** Its supporters are never left out, and are newcomers in no round.
- **With the switch on, no ticked outing whose date is still free costs the unspent money or less.**
- **Turning the switch on removes no outing and changes no earlier payment,** so it leaves nobody newly out. With it off, there are no top-ups.
- **Every member is topped up by the same amount,** and ends with their share and the top-ups, less what they paid.
- Each top-up round buys the candidate that step 8 puts first, with the least top-up that covers its cost.
- **In the shares' rounds, of the outings that aren't passed over, the cheapest per supporter goes first,** with ties broken as in step 4. No outing is bought in a round in which step 3 passes it over.
- A purchase's fare is the least that covered its cost at that turn, after any top-up. Each supporter pays that fare, a cent less, or all they had, and the payments add up to the cost exactly.
- Every member starts with the share that step 1 gives. When the shares' rounds end, every cent of each share is either spent or still there.
- The vote spends no more than the slider's other part. It takes the most ticked first with ties broken as in step 5, and skips no ticked outing that it could still afford on a free date.
- An outing that nobody ticked is never chosen, unless it's booked.
- A ticked outing's date is never left empty if the shares' rounds left its supporters enough to pay for it. That doesn't go for topped-up balances, which aren't money.
- **A group that's left with nothing doesn't lose its date to fewer newcomers.** Say that they all ticked one outing, and their own shares, if above zero, would have paid for it. Then its date is booked, or the shares gave it to an outing with at least as many newcomers as the group has members. This protects only those who have no outing at all. Once everyone has one, even a booked one, a majority can take every other date.
- The shares give a free outing the date of a more ticked one only if it's somebody's first outing.
- The members who are counted as left out are just those who ticked none of the chosen outings.
- The count always ends, and never panics.

**What's said about a count,** in [outcome.stet](site/src/outcome.stet), [rounds.stet](site/src/rounds.stet), [sweep.stet](site/src/sweep.stet) and [remedies.stet](site/src/remedies.stet). These proofs don't rule out a panic.

- The reason for an outing is true. It's "Already booked" just when the outing is booked. One that lost its date names the chosen outing that has it. One that's too dear costs more than its supporters have left, and more than the vote has. With the switch on, it costs more than is unspent. A receipt has its own outing's fare, payments and any top-up.
- The count's replay has a round for each purchase, in order, with the balances as they then stood. In the shares' rounds, its runner-up is the next cheapest that wasn't passed over, and it lists just the affordable outings that were passed over, each with its fare and a true reason. The top-up rounds follow, each with its true newcomers, top-up and unspent money.
- The number for each of the slider's bars is how many that setting leaves out, and the suggested setting is the best of the bars. A suggested move or budget leaves out as many as it says, and fewer than now. The number for Spend what's left is right too, but when it's suggested is only tested.
- The members that a suggested move or budget would newly leave out are just those who have an outing now and would have none, in the order entered. That a suggested setting names the right members is only tested.
- The calendar has every outing once, in order of date. A club is found to span years just when two of its outings' years differ. The number that a member can join is how many of the chosen outings they ticked.

**Changes to a club,** in [edits.stet](site/src/edits.stet) and [old_club.stet](site/src/old_club.stet). That a form passes on what was entered, including Already booked, is only tested.

- An edit changes just what it names, and leaves every other member, tick and outing as it was. So does a suggested move or budget, which never lowers the budget or moves a booked outing. A new outing starts with no ticks, and a removed one's ticks go with it. An edit that clears an outing's ticks clears all of them, and no others.
- A new date or terrain puts all of an outing's ticks in question, and no other edit puts any. That the form then asks is only tested.
- An edit is refused just when the club is full, the name is taken, the booked outings would cost more than the budget or share a date, or what it would replace has changed, and then it changes nothing.
- No edit of a member, a tick or an outing panics, or leaves two members with one name, or two members or outings with one id. Which spellings count as one name is only tested.
- Upgrading a club from before bookings changes nothing but the names that repeat an earlier member's, and leaves nothing booked. It never panics. That it ends is only tested, as is the step from the first release to the second.

**Saving,** in [kept.stet](site/src/kept.stet) and [app.stet](site/src/app.stet). That a tab looks for another's save before each of its own, and then warns or asks, is only tested.

- When a tab finds that another has saved the club, it keeps any unsaved club of its own, and that isn't then due to be saved. A tab with no such club takes the other's, and has nothing to ask. A setting that another tab has changed replaces this tab's, and an unsaved one otherwise stays.
- One function does all of the page's saving, and only to the area of the browser's storage that's meant to outlast a crash.

## What's checked as the page runs

A club's limits, ids and names are part of its type, and so is the rule that its booked outings fit its budget and have different dates. So they're checked whenever one is read from a file or from the browser, or made in any way that isn't proved to keep them.

## What's only tested

- All that the page shows. Page tests read back its figures, lists and drawings, mostly for a club of five that was counted by hand. After random clicks, and after each of a shuffled series of edits, [audit.tests](site/src/audit.tests) checks the first three rules from just what's on the screen, top-ups and bookings included.
- Finding suggestions. Only three moves and five budgets are tried, so a helpful change can be missed.
- Finding the outings that share a name, and finding that the bookings leave nothing to count, in which case The count doesn't say to move the slider.
- That with nothing booked, every count is as it was before there were bookings. The claims and the slow count give the same rules, but no proof compares two releases.
- That a tick moves no row. On a phone, a tick can change the height of the mountain's caption, and the page counts on the browser to scroll by as much, which Chromium does.
- Undo, files, and the rest of saving. In [two_tabs.tests](site/src/two_tabs.tests), two tabs take random steps while the storage fills and empties, and what they show is compared with what's saved. A test only imitates a crash, and a real one was tried by hand.

In case a claim misstates the method, generated clubs, with bookings and without, are also counted by passing a hat round a cent at a time, and every choice, top-up, fare, payment and balance is compared ([model.tests](site/src/model.tests)).

## The code

It's all in site/src. The rules are in `club`, `fares`, `shares`, `vote`, `top_ups` and `season`, and changes to a club are in `edits`. What's shown is worked out in `outcome`, `rounds`, `sweep`, `remedies`, `camps` and `words`. The state is in `planner` and `dialogs`, `kept` says when a tab may save, and `transfer` and `club_file` handle files. `old_club` reads what earlier releases saved. The rest are views.

After a change to a saved type, `stet check` can take a minute and then ask for `stet accept … Club:same`, since it can't tell that the loops in `old_club` still do what they did.

The page uses Stet's look, data table, tabs, dialogs, menus, toasts, tooltips, shortcuts, uploads, avatars, icons and undo. It leaves out two parts that might have fitted.

- The combobox's MultiSelect, since a ballot should show every outing, ticked or not, with what the member pays for it.
- The data table's grid, which edits a row's fields as text. A tick is one click in a column that's made as the page runs.
