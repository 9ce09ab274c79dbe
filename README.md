# Both Halves

This is a web app for a town that's replacing its lead water pipes. A home's pipe has a street half and a private half, and different contractors may inspect or replace them months apart. The app keeps track of both, and counts a home as finished only when both are clear.

Contractors hand in monthly *lines*, each of which says which half they saw, what it was made of and whether they replaced it. A program officer accepts or returns each line, and is warned if it clashes with another. The app sorts the addresses into finished, half done, lead and unknown, and shows the best and worst case for the work that remains. Officers also see the halves that are left, with the most urgent first, and order them from contractors.

NOTES.md has the rules in full.

## From an empty start to a finished home
Start the app from this folder. It needs Stet, and Node 22.15 or later.

    ADMIN_EMAIL=you@example.com ADMIN_PASSWORD=a-long-password stet run --watch

**1. List the addresses.** Open http://127.0.0.1:8081 and sign in with that email and password. You're the admin, who can do all that an officer can. Under Addresses, press Import, paste this sheet, and press "Import the rows".

```
Address,Neighborhood
1 Elm St,Mill
2 Elm St,Mill
3 Elm St,Mill
```

**2. Add two contractors.** Under Contractors, add Acme and Brook. Under People, press "Invite someone" to invite Ann, at ann@example.com, to Acme, and again to invite Bo, at bo@example.com, to Brook. No mail is sent, but the terminal prints a link for each of them.

**3. Hand in Acme's lines.** Open Ann's link in a private window, choose a password, and sign in as her. Under Our reports, import this sheet. Then open November 2026, and press "Hand in 2 drafts".

```
Address,Half,Material,Replaced,Day
1 Elm St,street,lead,yes,2026-11-09
2 Elm St,street,lead,no,2026-11-09
```

**4. Hand in Brook's lines.** Do the same with Bo's link and this sheet, whose report is December 2026.

```
Address,Half,Material,Replaced,Day
1 Elm St,private,copper,no,2026-12-07
2 Elm St,private,plastic,no,2026-12-07
```

**5. Accept them.** In your own window, open Review. Open each of the two reports, press "Accept 2 lines with no warnings", and then "Accept them".

**6. Read the result.** The overview now says "1 of 3 homes finished". That's 1 Elm St, whose street half was replaced and whose private half is copper. 2 Elm St is half done, and 3 Elm St is unknown. The best case is 1 half left to replace, which is the lead at 2 Elm St. The worst case is 3, since both halves of 3 Elm St may be lead too.

From here, Work left lists those three halves, and you can order them from a contractor. A contractor can also type lines in one at a time, with "Add a line".

People can also join by themselves, and see nothing until an officer puts them with a contractor. Admins give roles, and can demote or disable each other.

## What a sheet can say
A sheet is a CSV file, or rows that are pasted from a spreadsheet. Its first row has the headings, in any order. Case doesn't matter in a heading or in the words below, and any other column is ignored. If one row is wrong, nothing is imported.

A sheet of addresses has the columns Address and Neighborhood. A sheet of lines has these:

| Column | What it accepts |
|-|-|
| Address | An address that's on the list, in any of its spellings |
| Half | `street`, `street half` or `public` for the street half, and `private`, `private half` or `customer` for the private one |
| Material | What the crew found: `lead`, `galvanized` or `galvanized steel`, `copper`, `plastic`, `iron` or `cast iron`, and `unknown` or `couldn't tell` |
| Replaced | `yes`, `y` or `true`, and `no`, `n` or `false` |
| Day | The day of the work, as `2026-11-09`, or with the month first as `11/9/2026` |
| Note | Any text of up to 500 characters. This column can be left out, or headed Notes |

A contractor can import a sheet again as it grows. A row is skipped, and named, if one of their lines said the same at any step of its history, so what they've corrected or withdrawn doesn't come back. It can still be typed in by hand.

A stray quotation mark, such as a ditto, runs cells and rows together up to the next one. So **a sheet with commas is refused if any cell starts with a comma, even after spaces, or has both a comma and a line break.** The same goes for semicolons or bars (|) in a sheet that's parted by them. The refusal names the row. If that row has a stray mark, take it out. If it has a real note, put the note on one line or take out its commas, and don't start it with one. Or paste the rows from the spreadsheet, since tabs then part the cells, and only a cell with a tab is refused.

## Spellings of an address
These forms are the same wherever an address is added, changed, imported or searched for. The tests read this list.

- Directions: North/N, South/S, East/E, West/W
- Quarters: Northwest/North West/NW/N.W./N W, Northeast/North East/NE/N.E./N E, Southwest/South West/SW/S.W./S W, Southeast/South East/SE/S.E./S E
- Kinds of street: Alley/Aly, Avenue/Ave/Av, Boulevard/Blvd, Circle/Cir, Court/Ct, Crescent/Cres, Drive/Dr, Highway/Hwy, Lane/Ln, Parkway/Pkwy, Place/Pl, Plaza/Plz, Road/Rd, Route/Rte, Square/Sq, Street/St, Terrace/Ter, Trail/Trl, Turnpike/Tpke
- Words in names: Saint/St, Mount/Mt, Fort/Ft
- Numbered streets: First/1st, Second/2nd, Third/3rd, Fourth/4th, Fifth/5th, Sixth/6th, Seventh/7th, Eighth/8th, Ninth/9th, Tenth/10th

Case, accents, extra spaces and characters that can't be seen don't matter, and a period, a comma or # counts as a space. A space that parts two words does matter, so "1 23rd St" and "12 3rd St" are two homes. An address shows as it was first entered.

**A letter and its word are one street.** "9 E St" and "9 East St" are one home. North West is always the quarter, so "12 N West St" and "12 Northwest St" are one home too. An import of addresses names each one that it skips under another spelling, with its row.

If your town has both streets, add a word to every address on each of them, as in "9 E St (letter)" and "9 East St (word)", or "12 N West St (two words)" and "12 Northwest St (one word)". Do it before any line names them, and have contractors write them that way. Mark both streets, and not just one, so that a row which leaves the word out is refused and doesn't go to the wrong home.

**Any other spelling makes another home,** whose halves are credited separately. That goes for Pky, Eleventh beside 11th, North-West, and words in another order. So if an import says that an address isn't on the list, search for it before you add it.

## Limits and known gaps
- An import takes up to 20,000 addresses or 1,000 lines.
- One press hands in or accepts up to 1,000 lines, or orders up to 1,000 halves.
- A contractor can have up to 50 lines at one address that are drafts, waiting or returned.
- A search of over 500 bytes finds no address, and a filter with more than some 500 long names ticked is refused.

These gaps are known, and have been left as they are.

- **Lead can drop out of sight once its line is returned.** If that line is then withdrawn, or was a replacement, it raises no warning on a line that saw copper.
- **A replacement of "Couldn't tell" has no warning,** even where accepted lines show no lead, and is credited like any other.
- **A half that's really replaced twice** can't be cleared again unless the first replacement is returned, which takes away its credit.
- **An officer can act as any contractor,** by inviting a second account of their own, and can then accept its lines.
- **A draft has no history.** If a line is corrected or deleted before it's first handed in, its old row comes back with the next import, and may clear the wrong home. So mend the sheet too.
- **Two stray quotation marks in one row,** with words after the first, read as one quoted cell. Nothing tells `"old pipe,3/4"` from `"by the curb, left side"`.
- **A spelling that isn't listed above can be paid twice,** since it makes another home.
- **A second home with the same address** is skipped by an import without being named, even if its neighborhood is another.
- **An address that was listed by mistake counts for ever** once a line about it has been handed in, so the worst case never reaches zero. Nothing merges two addresses.
- **Removing an address puts its cancelled orders out of every officer's sight,** and they can't be reopened. The question that's asked first doesn't mention them.
- **A crew that couldn't tell may be sent twice.** Once that line is accepted, its order to inspect stays open and mentions no line.
- **An order's days go by UTC,** so in the Americas it shows as overdue on the afternoon or evening of its due day.
- **A house number in a report's search also matches the day.** In a report for 2027, "27 Oak Rd" leaves every line on Oak Rd, and the button offers to accept them all.
- **"Keep mine / Use theirs" shows an id for a colleague's address,** when two people pick different addresses for one line. Both choices save the right home.

## What's proved
`stet prove` proves these of the server, for every input. The proofs go by account, so they can't tell if one person has two, and they take Stet's store and sign-in on trust.

**Standings and totals follow the accepted lines.** A home is finished exactly when its accepted lines show both halves replaced or free of lead, with no lead left, and unknown never counts as clear. Its record, the list and the download all give that standing, and the overview counts every home once. The work that remains is between the best and the worst case, and either can happen. Each contractor's total credits are its accepted replacements, and no contractor is missing from the officers' list. Work left has just the halves that aren't clear, each in its right group, with the groups in order.

**Every change to a line follows the rules.** A half's replacement is credited at most once at each listed address. Only a contractor's own people write its lines, and only an officer who had no hand in one decides on it. An accepted line can only be returned, and a return has a reason. A line that has been handed in is never deleted, its history only grows, and no line is dated in the future. Nobody moves a line on unless their request quoted it just as it stood. A form only saves a line at a home that's still listed under the address that it quoted. An import changes no saved line, and adds none that its contractor has handed in before.

**No warning is skipped.** An officer is given a warning about each thing that NOTES.md lists for a waiting line, and none if none is due. A line that has one is only accepted by itself, by a request that quoted it. No return clears a half unless its request quoted the warning that says so. More lines that aren't accepted never take away a warning that one line has about another.

**Orders and lists follow the rules too.** Only an officer changes the orders, the addresses, the contractors or who works for whom. A half never has two open orders, or one whose work is done. Done is final, a reopened order is the same order, and no cancellation or reopening is lost. Making or ending an order changes no standing or credit. An address stays as it is while a line, a history or an open order names it, and a contractor is never removed.

**Lines and orders are private.** The screens can only get a line or an order through two functions, which never give a contractor another's, or an officer a draft. What an accepted line found is shared with everyone in the program. "Our lines" says just which of the reader's own lines about that half are drafts, waiting or returned.

**A valid request is accepted,** so a server that refused everything wouldn't pass. That's proved for writing and deciding on lines, for making, cancelling and reopening orders, and for adding an address or changing or removing one that isn't in use. Such a request could still fail for its size, a full disk, a panic, or one of these four rules, which aren't proved but are checked on every change:
- A line's address is on the list.
- No two addresses are spellings of one home, and no two contractors share a name.
- Only an officer sets someone else's name.
- No contractor passes its limit of 50 lines at an address.

## What's only tested
`stet test --scripts` tests the rest.

- Tests drive every screen, including with a stale page, two people at once, a lost reply or a crash. That the page shows each warning, and that its requests quote what it showed, rests on them. So do the order of a line's warnings, and the words of each warning and refusal.
- Searching, filtering, reading a sheet, writing a download and knowing that two spellings are one home are only tested. So is that an import adds the rows that it should, and names what it skips. The tests run this page's example, and try each word and spelling that it lists.
- Generated runs compare the server with a plain model of a town of four homes. They cover the trend, the pace, the half-done homes that still have lead, the figures for each neighborhood and month, who replaced a half and when, the histories that each reader sees, what a row of Work left says, the order of those rows and of a contractor's orders, and what's overdue. They also check that handing in a draft takes away no warning of any kind.
- That no count, warning or refusal hints at a hidden line or a rival's order is only tested, as is that someone who is waiting sees nothing.
- That an address is saved as it was typed, and that valid changes to contractors, to people and to the neighborhood of an address that's in use are accepted, are only tested.
- Each rule is broken on purpose, since one that allowed too much would be proved too.
- Scripts start the built server on data that earlier releases saved, and run the largest imports, batches and orders through it. With 60,000 addresses and 18,000 lines, the overview took about 0.1 seconds, and the largest import 0.5.

## Finding your way
AGENTS.md says how to work on the code.

- src/ is the server. Start with state.stet, which has the data and lists its rules, access.stet, which says who may see and do what, and sorting.stet, which works out a home's standing.
- site/src/ is the page, with a file for each screen. share/ has what both use, including address.stet, which knows the spellings.
- Most tests are beside the code, in files that end in .tests. test/ has the scripts, and older_data/ has four small stores that earlier releases saved.
- The page uses Stet's data tables, dialogs, menus, toasts, comboboxes, file button and icons. It leaves out tabs, since an officer needs both halves of a pipe in view at once, and the upload queue, since a sheet is read on the page and sent as text. Work left keeps its ticks in the data table's `selection`, under checkboxes of its own, since the table's are lost at each new page or search when a server does the paging. Stet has no part for charts, so those are drawn here.

## Putting it online
Stet's pages are experimental, and `stet doc KNOWN.pages` lists their known bugs.

For a hosting service, run `stet release --verify --target x86_64-linux-gnu` and then `stet deploy docker`, which adds a Dockerfile and out/backup. Ship everything in out/, and give it these settings. `stet doc DEPLOY BACKUPS` has the rest. Back up before a deploy, since a release from before orders could be reopened refuses this one's orders.
- HOST=0.0.0.0 serves other machines, and PORT is 8080 by default. HOSTS lists the names that people call it by, separated by commas, such as notes.example.com or a router's nas.lan or nas.fritz.box. The server refuses any other, apart from an address or a local name such as localhost.
- STET_BEHIND_PROXY=https says that a proxy in front of it handles TLS. With no proxy, as on a local network, set it to `none`. Passwords and cookies then travel unencrypted.
- DATA is the folder that it saves in, which has to be on a disk that lasts. After the first start, set DATA_THERE=1, so that it won't start empty if that disk is missing. Back it up with `out/backup --from FOLDER --to NEW_FOLDER`, and never with cp.
- ADMIN_EMAIL and ADMIN_PASSWORD add an admin. Use an address that's yours, since its mail can reset the password. If no admin can sign in, a new address adds another.
- SMTP is the mail relay's HOST:PORT, and SMTP_LOGIN is user:password@HOST if it needs a login. MAIL_FROM is the sender's address, and SITE_URL is where a mail's links lead.
