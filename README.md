# Both Halves

A web app for a lead pipe replacement program. Contractors hand in monthly lines that say which half of a home's pipe they saw, what it was made of and whether they replaced it. A program officer accepts or returns each line. The app sorts addresses into finished, half done, lead and unknown, and shows the best and worst case for the work remaining. Officers see the halves that are left, with the most urgent first, and order them from contractors. NOTES.md has the rules, and any question that's still open.

    ADMIN_EMAIL=you@example.com ADMIN_PASSWORD=a-long-password stet run --watch

Open http://127.0.0.1:8081 and sign in. Import the addresses, add the contractors, and invite their people. `stet run` prints the mail that it would send. It and `stet test` need Node 22.15 or later.

Anyone can also join by themselves, and sees nothing until an officer puts them with a contractor. Admins give roles, and can demote or disable each other.

## Spellings of an address
These forms are the same wherever an address is added, changed, imported or searched for. The tests read this list.

- Directions: North/N, South/S, East/E, West/W
- Quarters: Northwest/North West/NW/N.W./N W, Northeast/North East/NE/N.E./N E, Southwest/South West/SW/S.W./S W, Southeast/South East/SE/S.E./S E
- Kinds of street: Alley/Aly, Avenue/Ave/Av, Boulevard/Blvd, Circle/Cir, Court/Ct, Crescent/Cres, Drive/Dr, Highway/Hwy, Lane/Ln, Parkway/Pkwy, Place/Pl, Plaza/Plz, Road/Rd, Route/Rte, Square/Sq, Street/St, Terrace/Ter, Trail/Trl, Turnpike/Tpke
- Words in names: Saint/St, Mount/Mt, Fort/Ft
- Numbered streets: First/1st, Second/2nd, Third/3rd, Fourth/4th, Fifth/5th, Sixth/6th, Seventh/7th, Eighth/8th, Ninth/9th, Tenth/10th

Case, accents, extra spaces and characters that can't be seen don't matter, and a period, a comma or # counts as a space. A space that parts two words does matter, so "1 23rd St" and "12 3rd St" are two homes. An address shows as it was first entered.

**A letter and its word are one street.** "9 E St" and "9 East St" are one home. North West is always the quarter, so "12 N West St" and "12 Northwest St" are one home too. An import of addresses names each one that it skips under another spelling, with its row.

If your town has both streets, add a word to every address on each of them, as in "9 E St (letter)" and "9 East St (word)", or "12 N West St (two words)" and "12 Northwest St (one word)". Do it before any line names them, and have contractors write them that way. Mark both streets, and not just one, so that a row which leaves the word out is refused and doesn't go to the wrong home.

**Any other spelling makes another home,** whose halves are credited separately. That goes for Pky, Eleventh beside 11th, North-West, and words in another order. So if an import says that an address isn't on the list, search for it before you add it.

## Importing a sheet again
A contractor can import a sheet again as it grows. A row is skipped, and named, if one of their lines said the same at any step of its history, so what they've corrected or withdrawn doesn't come back. It can still be typed in by hand.

**A draft has no history.** If a line is corrected or deleted before it's first handed in, its old row does come back, so mend the sheet too.

## Commas and quotation marks in a sheet
A stray quotation mark, such as a ditto, runs cells and rows together up to the next one. So **a sheet with commas is refused if any cell starts with a comma, or has both a comma and a line break.** The same goes for semicolons or bars (|) in a sheet that's parted by them. The refusal names the row, and nothing is added.

If that row has a stray mark, take it out. If it has a real note that meets this limit, put the note on one line or take out its commas, and don't start it with one. Or copy the rows from the spreadsheet and paste them in, since tabs then part the cells and the note can stay as it is.

Two stray marks in one row, with words after the first, still read as one quoted cell. Nothing tells `"old pipe,3/4"` from `"by the curb, left side"`.

## What's proved
The proofs are about the server, and four things limit them all:
- Searching, filtering, reading a sheet, writing a download and drawing a screen are only tested. So is that the page shows each warning, and that its requests quote what it showed.
- Knowing that two spellings are one home is only tested.
- They go by account, so they can't tell if one person has two.
- They take Stet's store and sign-in on trust.

**The figures** (src/sorting.stet, src/tally.stet and src/on_record.stet), for any saved lines in any order:
- A home is finished exactly when both halves were replaced or seen to be free of lead, and no lead that was seen has been left. A half that nobody could make out never counts as clear.
- Whatever the unknown halves turn out to be, the street halves, private halves and homes left to dig are each between their best and worst case, and either case can happen.
- A home's standing and the condition of each half go by all of its accepted lines and no others, in its record, the list and the download. Who the record and the download say replaced a half, and when, is only tested.
- The overview's totals count every listed home once, each in one of the four standings, and its halves left are the street's and the private ones together.
- A contractor's total credits are its accepted replacements, in its reports and in the officers' list. That list has every contractor.
- Work left (src/work_left.stet) has every half that isn't clear and none that is, each in its right group, with the groups in order. The order within a group, and all else that a row says, are only tested.

**Every change follows these rules** (src/state.stet and src/state/), which the server also checks as it runs.

Lines and lists:
- Only accepted lines count toward a home.
- At each listed address, a half's replacement is credited at most once.
- Only a contractor's own people write or change its lines. Only an officer who had no hand in a line accepts or returns it, and a return has a reason.
- An accepted line can only be returned. A line that has been handed in is never deleted, and its history only grows.
- Nobody hands in, withdraws, accepts or returns a line unless their request quoted it just as it stood. That includes a correction which hands it in again.
- No line is dated later than today is anywhere on Earth.
- Only an officer changes the addresses, the contractors or who works for whom. A contractor is never removed.
- An address is never removed or rewritten while a line, a line's history or an open order names it. A history that the first release saved may still name one that had already gone.

Warnings:
- A line that has a warning is only accepted by itself, and only if the officer's request quoted the warning.
- A replacement has a warning if the pipe had no lead, or if another contractor has an open order on that half.
- A line that was ever handed in with another address, half, material, replacement or day has a warning, which gives the latest such version. How that address is named is only tested.
- A line has a warning about each other line on its half that clashes with it. Two lines clash if both replaced the half, or if one saw lead after the other replaced it. If they're from different contractors, lead seen on the same day clashes too.
- They also clash if one saw lead and the other saw none, unless a replacement in between explains it. That replacement has to be accepted, or else be the line that saw the lead.
- The other lines that count are the accepted, the waiting, and the returned ones that saw lead and replaced nothing.
- More lines that aren't accepted never take away a warning that one line has about another (src/warnings.stet). That handing in a draft takes away no warning of any kind is only tested.
- No return turns a half from lead to clear unless the officer's request quoted a warning that names the half and says whether the home becomes finished.

Orders:
- A half never has two open orders. A clear half has none, and an order to inspect is only open while its half is unknown.
- Only an officer's change makes, ends or reopens an order. Who made, cancelled or reopened it, and when, is truly recorded.
- A new order is to replace a lead half or inspect an unknown one, at a listed address, and isn't due before today.
- An open order can only be cancelled with a reason, or marked done once its work is. Done is final.
- A cancelled order can only be reopened, and keeps its contractor, kind, due day and maker. Its half must have no open order, its work must still be to do, and its home must still be listed under that address.
- No cancellation or reopening is ever lost from a saved order, or rewritten.

**A valid request is accepted** (src/allowed.stet), so a server that refused everything wouldn't pass:
- Writing, correcting, deleting, handing in, withdrawing, accepting and returning lines all succeed when NOTES.md allows them, and leave each line as was asked. A batch moves no other line.
- An officer is given every warning that's due on a waiting line, and none if none is. Quoting those is enough to accept it by itself, unless it's a second replacement of its half.
- The warning about returning an accepted line says just what the return will do, and quoting it is enough to go on. There's none if the return clears nothing.
- A new address can be added, and one that no line or open order names can be changed or removed. That it's saved as it was typed is only tested.
- Ordering succeeds just when the contractor and the day are valid, and each half is picked once, isn't clear, has no open order, and is as the request quoted it. It orders just those halves, from that contractor and for that day.
- An open order can always be cancelled, and a cancelled one reopened whenever the rule above allows. Either is refused if the order has been reopened since the officer saw it. Reopening changes no other order.
- Making, cancelling, reopening and finishing orders change nothing but the orders, so no standing, best or worst case, or credit.

A valid request could still fail for its size, a full disk, a panic, or one of the checks in the next section.

**A line's form** (src/lines.stet) only saves it at a home that's still listed under the address that the request quoted, in some spelling. That the page quotes the address as it read when it was chosen is only tested.

**An import of lines** (src/imports.stet) changes no saved line, and adds none whose address and work are in the history of one of that contractor's lines. That it adds the other rows, and names what it skips, is only tested.

**Who can read a line or an order** (src/access.stet). Screens can only read them through two functions, which never give a contractor another's line or order, or an officer a draft. What an accepted line found is shared with everyone in the program. That no count, warning or refusal hints at the rest is only tested.

**"Our lines"** (src/our_orders.stet) says draft, waiting or returned just when the reader's own contractor has such a line about the order's half. The order of those words is only tested.

## What's checked as it runs
These aren't proved, but a change that breaks one saves nothing.
- A line's address is on the list.
- No two addresses are spellings of one home, and no two contractors share a name.
- Only an officer sets someone else's name.
- No contractor adds a line at an address where it has 50 that are drafts, waiting or returned.

## What's only tested
- The trend, the pace, the figures for each neighborhood and month, the half-done homes that still have lead, importing and downloading. Generated runs compare these with a plain model (src/whole_program.tests), which also says which requests are refused and which returns have a warning. It has four homes and work in six months, with corrections, withdrawals, imports, batches, orders, reopenings, removed addresses and restarts.
- Which steps of a line's history each reader sees in each address's record, against the same model.
- Work left's order and days, what's overdue, the overview's two counts and the order of a contractor's list, against the same model. Scenes check the filters, the download, the 1,000 halves that one press takes, and what a refusal names.
- That valid changes to contractors, people and a named address's neighborhood are accepted, that a refusal says why, and what a warning says.
- That the rules in src/state.stet refuse what they should, since one that allowed too much would be proved too.
- That no count, warning or refusal gives a hidden line or a rival's order away, beyond an officer learning that an address has a draft, and that someone who is waiting sees nothing.
- Which spellings are one home. Every form in the list above is tried on each path, and generated addresses check that different homes stay apart.
- That a sheet gives just the rows that its spreadsheet had, or that were typed by hand, or else is refused, and that Enter in a line's form picks no home but the one that was typed.
- What an import names, that a report's search finds the words of each row's work, note, reason and warnings, and that a report's Accept and Hand in take just the lines that its search and filter leave.
- Starting on data that the first release saved (test/older_data.py). One town keeps every address, line and credit, and has no orders. Another, with two spellings of a home, stops the start and is left as it was. An order that a later release cancelled, when that was final, shows as it did and can be reopened.
- Every screen, and what happens with a stale screen, two people at once, a lost reply or a crash.

test/largest_sheets.py runs the largest imports through the built server. With 60,000 addresses and 18,000 lines, the overview took about 0.1 seconds, accepting 1,000 lines 0.1, and the largest import 0.5. It also sends the longest searches and a sheet whose every row is named, and test/crowded_address.py hands in the most lines that one address can have, and moves them all 20 times. test/largest_orders.py orders all 40,000 halves of a town, where Work left, a contractor's list and its download each took about 0.1 seconds. It also cancels and reopens one order 200 times.

## Finding your way
- src/ is the server. Start with state.stet, which has the data and its rules, access.stet, which says who may see and do what, and sorting.stet.
- older_data/ has four small stores that earlier releases saved, and the scripts that made them.
- site/src/ is the page, with a file for each screen. share/ has what both use, including address.stet, which knows the spellings.
- The page uses Stet's data tables, dialogs, menus, toasts, comboboxes, file button and icons. It leaves out tabs, since an officer needs both halves of a pipe in view at once, and the upload queue, since a sheet is read on the page and sent as text. Work left keeps its ticks in the data table's `selection`, under checkboxes of its own, since the table's are lost at each new page or search when a server does the paging. Stet has no part for charts, so those are drawn here.

## Putting it online
Stet's pages are experimental, and `stet doc KNOWN.pages` lists their known bugs.

For a hosting service, run `stet release --verify --target x86_64-linux-gnu` and then `stet deploy docker`, which adds a Dockerfile and out/backup. Ship everything in out/, and give it these settings. `stet doc DEPLOY BACKUPS` has the rest. Back up before a deploy, since a release from before orders could be reopened refuses this one's orders.
- HOST=0.0.0.0 serves other machines, and PORT is 8080 by default. HOSTS lists the names that people call it by, separated by commas, such as notes.example.com or a router's nas.lan or nas.fritz.box. The server refuses any other, apart from an address or a local name such as localhost.
- STET_BEHIND_PROXY=https says that a proxy in front of it handles TLS. With no proxy, as on a local network, set it to `none`. Passwords and cookies then travel unencrypted.
- DATA is the folder that it saves in, which has to be on a disk that lasts. After the first start, set DATA_THERE=1, so that it won't start empty if that disk is missing. Back it up with `out/backup --from FOLDER --to NEW_FOLDER`, and never with cp.
- ADMIN_EMAIL and ADMIN_PASSWORD add an admin. Use an address that's yours, since its mail can reset the password. If no admin can sign in, a new address adds another.
- SMTP is the mail relay's HOST:PORT, and SMTP_LOGIN is user:password@HOST if it needs a login. MAIL_FROM is the sender's address, and SITE_URL is where a mail's links lead.
