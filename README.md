# A Season Everyone Hikes

A web page that chooses a hiking club's outings by giving every member an equal share of the bus budget, so that a keen majority can't take every weekend. It has no server, and keeps the club in the browser. It's written in Stet, whose pages are experimental, and has been tried only in Chromium.

    stet run --watch    # serves it at http://127.0.0.1:8080
    stet test           # needs Node 22.15 or later, and Chromium
    stet prove
    stet release        # writes the site to site/dist

## Using it

It opens on an example club, in which a plain vote picks eight summits and leaves twelve members at the bus stop. **Move the slider** to trade money from the vote into equal shares. The more outings a member can join, the higher they stand on the mountain. The bars over the slider show how many each setting leaves with nothing.

- **The season** has the program, who is left out, and changes that would leave fewer out. Click an outing to see who pays what or why it wasn't chosen, or to edit it.
- **Members' ticks** is the table of who would join what. A name, or a hiker on the mountain, opens that member's ballot.
- **The count** goes through the purchases one at a time, with every share as it's spent.
- **Club** starts your own club, saves it to a file, or copies the program as text. Changes to the club can be undone until the page is reloaded or another tab changes it.

## How outings are chosen

1. The slider's part of the budget is divided equally among the members, rounded down to a cent.
2. An outing's *fare* is the least that covers its cost if each supporter pays that much, or all they have if that's less. The outing with the lowest fare and a free date is bought, and this repeats until none can be afforded. This is the method of equal shares. Ties go to more ticks, then the earlier date, then the first entered. Where a cost doesn't divide evenly, the members who were entered first pay a cent less.
3. The rest of the budget goes to the vote, which takes the most ticked outings that fit and have a free date. Ties go to the cheaper, then the earlier, then the first entered.

The brief left these open, and they were decided as follows.

- **Money that's left in a share stays unspent.** Handing it to the vote would spend it on outings that its owner didn't tick. So a season can cost well under the budget ($3,660 of $4,500 in the example, with everything in shares), and more money in shares doesn't always leave fewer out.
- **The shares go before the vote,** so the vote can't take a date from them. No outing is paid for by both.
- A member who ticks nothing still holds a share, and counts as left with nothing.
- A free outing has the lowest fare, so one tick wins it its date, unless the shares are empty.
- A club can have 300 members, 60 outings and a budget of 1,000,000.

## What's proved

These hold for every club and every setting. They're claims in [season.stet](site/src/season.stet).

- **A member's share pays only for outings that the member ticked, and never goes below zero.**
- **The chosen outings never cost more than the budget.**
- **Two outings on the same date are never both chosen.**
- Every member starts with the same share. The payments for an outing that's bought from shares add up to its cost exactly, and the vote keeps to its own part of the budget.
- An outing that nobody ticked is never chosen.
- A ticked outing's date is never left empty while its supporters still hold enough to pay for it. So if the members who are left with nothing could have paid for an outing that they ticked, another outing has its date.
- The members who are counted as left out are just those who ticked none of the chosen outings.
- The count never panics.

In [shares.stet](site/src/shares.stet) and [fares.stet](site/src/fares.stet), it's also proved that the step that picks the next outing picks one with the lowest fare, and that a cost is split evenly to within a cent, apart from those who pay all they have.

## What's only tested

- The order of a whole count, its ties, the vote's order, and that a count ends. On generated clubs, it's compared with a slow count that passes a hat round a cent at a time ([model.tests](site/src/model.tests)).
- All that the page shows. Page tests read back its figures, lists and drawings, mostly for a club of five that was counted by hand.
- The suggestions. Each is a full recount, but only three moves and five budgets are tried, so a helpful change can be missed. One that leaves fewer out may leave out different people.
- Editing, undo, saving, files, and two tabs at once.

## The code

It's all in site/src. The rules are in `club`, `fares`, `shares`, `vote` and `season`, and changes to a club are in `edits`. What's shown is worked out in `outcome`, `rounds`, `sweep`, `remedies`, `camps` and `words`. The state is in `planner` and `dialogs`, and `transfer` handles files. The rest are views.

The page uses Stet's look, data table, tabs, dialogs, menus, toasts, tooltips, shortcuts, uploads, avatars, icons and undo. It leaves out two parts that might have fitted.

- The combobox's MultiSelect, since a ballot should show every outing, ticked or not, with what the member pays for it.
- The data table's grid, which edits a row's fields as text. A tick is one click in a column that's made as the page runs.
