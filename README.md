# A Season Everyone Hikes

A web page that chooses a hiking club's outings by giving every member an equal share of the bus budget, so that a keen majority can't take every weekend. It has no server, and keeps the club in the browser. It's written in Stet, whose pages are experimental, and has been tried only in Chromium.

    stet run --watch    # serves it at http://127.0.0.1:8080
    stet test           # needs Node 22.15 or later, and Chromium
    stet prove
    stet release        # writes the site to site/dist

## Using it

It opens on an example club, in which a plain vote picks eight summits and leaves twelve members at the bus stop. **Move the slider** to trade money from the vote into equal shares. The more outings a member can join, the higher they stand on the mountain. The bars over the slider show how many each setting leaves with nothing.

- **The season** has the program, who is left out, and changes that would leave fewer out. Click an outing to see who pays what or why it wasn't chosen, or to edit it.
- **Members' ticks** is the table of who would join what. A name, or a hiker on the mountain, opens that member's ballot.
- **The count** goes through the purchases one at a time, with every share as it's spent.
- **Club** starts your own club, saves it to a file, or copies the program as text. Changes to the club can be undone until the page is reloaded or another tab changes it.

## How outings are chosen

1. The slider's part of the budget is divided equally among the members, rounded down to a cent.
2. An outing's *fare* is the least that covers its cost if each supporter pays that much, or all they have if that's less. The outing with the lowest fare and a free date is bought, and this repeats until none can be afforded. This is the method of equal shares. Ties go to more ticks, then the earlier date, then the first entered. Where a cost doesn't divide evenly, the members who were entered first pay a cent less.
3. The rest of the budget goes to the vote, which takes the most ticked outings that fit and have a free date. Ties go to the cheaper, then the earlier, then the first entered.

The brief left these open, and they were decided as follows.

- **Money that's left in a share stays unspent.** Handing it to the vote would spend it on outings that its owner didn't tick. So a season can cost well under the budget ($3,660 of $4,500 in the example, with everything in shares), and more money in shares doesn't always leave fewer out.
- **The shares go before the vote,** so the vote can't take a date from them. No outing is paid for by both.
- A member who ticks nothing still holds a share, and counts as left with nothing.
- A free outing has the lowest fare, so one tick wins it its date, unless the shares are empty.
- A club can have 300 members, 60 outings and a budget of 1,000,000.
- **No two members have the same name,** which would give one person two shares. Case and space at either end don't make a name different. A form or a file that repeats a name is refused. If a browser saved such a club before this was checked, nobody is dropped, since they may be two people. The second Ann shows as "Ann (2)", and holds a share until she's removed.
- A tick isn't saved if another tab has changed that outing or replaced that member meanwhile. A ballot says so, and the table shows the club as it now is.

## What's proved

These hold for every club and every setting.

**The count,** in [season.stet](site/src/season.stet):

- **A member's share pays only for outings that the member ticked, and never goes below zero.**
- **The chosen outings never cost more than the budget.**
- **Two outings on the same date are never both chosen.**
- **The cheapest per supporter goes first.** At its turn, each purchase had the lowest fare of all that could be bought, with ties broken as in step 2.
- A purchase's fare is the least that covered its cost at that turn. Each supporter pays that fare, a cent less, or all they had, and the payments add up to the cost exactly.
- Every member starts with the share that step 1 gives, and the vote's pot is the rest of the budget. Every cent of the shares is either spent or still there.
- The vote keeps to its pot, takes the most ticked first with ties broken as in step 3, and passes over no ticked outing that it could still afford on a free date.
- An outing that nobody ticked is never chosen.
- A ticked outing's date is never left empty while its supporters still hold enough to pay for it. So if the members who are left with nothing could have paid for an outing that they ticked, another outing has its date.
- The members who are counted as left out are just those who ticked none of the chosen outings.
- The count always ends, and never panics.

**What's said about a count,** in [outcome.stet](site/src/outcome.stet), [rounds.stet](site/src/rounds.stet), [sweep.stet](site/src/sweep.stet) and [remedies.stet](site/src/remedies.stet). These proofs stop at the values that the views are given, and don't rule out a panic.

- The reason for an outing is true. One that clashes has a chosen rival on its date, and one that's too dear costs more than its supporters or the vote have left. A receipt has its own outing's fare and payments.
- The replay has a round for each purchase, in order, with the balances as they then stood. Its runner-up is the outing that would have been bought in the winner's place.
- The number for each of the slider's bars is how many that setting leaves out. A suggested move or budget leaves out as many as it says, and fewer than now.

**Changes to a club,** in [edits.stet](site/src/edits.stet) and [old_club.stet](site/src/old_club.stet). That a form passes on what was typed is only tested.

- An edit changes just what it names, and leaves every other member, tick and outing as it was. So does a suggested move or budget. A new outing starts with no ticks, and a removed one's ticks go with it.
- An edit is refused just when the club is full, the name is taken, or the record has changed, and then it changes nothing.
- No edit of a member, a tick or an outing panics, or leaves two members with one name, or two members or outings with one id. Which spellings count as one name is only tested.
- Upgrading a club that the first release saved changes nothing but members' names, and not those unless one is repeated. It never panics. That it ends is only tested.

## What's checked as the page runs

A club's limits, ids and names are part of its type, so they're checked whenever one is read from a file or from the browser, or made in any way that isn't proved to keep them.

## What's only tested

- All that the page shows. Page tests read back its figures, lists and drawings, mostly for a club of five that was counted by hand. After random clicks, and after each of a shuffled series of edits, [audit.tests](site/src/audit.tests) checks the first three rules from just what's on the screen.
- Finding suggestions. Only three moves and five budgets are tried, so a helpful change can be missed. One that leaves fewer out may leave out different people.
- Undo, saving, files, and two tabs at once.

In case a claim misstates the method, generated clubs are also counted by passing a hat round a cent at a time, and every choice, fare, payment and balance is compared ([model.tests](site/src/model.tests)).

## The code

It's all in site/src. The rules are in `club`, `fares`, `shares`, `vote` and `season`, and changes to a club are in `edits`. What's shown is worked out in `outcome`, `rounds`, `sweep`, `remedies`, `camps` and `words`. The state is in `planner` and `dialogs`, and `transfer` and `club_file` handle files. `old_club` reads what the first release saved. The rest are views.

After a change to a saved type, `stet check` can take a minute and then ask for `stet accept … Club:same`, since it can't tell that the loops in `old_club` still do what they did.

The page uses Stet's look, data table, tabs, dialogs, menus, toasts, tooltips, shortcuts, uploads, avatars, icons and undo. It leaves out two parts that might have fitted.

- The combobox's MultiSelect, since a ballot should show every outing, ticked or not, with what the member pays for it.
- The data table's grid, which edits a row's fields as text. A tick is one click in a column that's made as the page runs.
