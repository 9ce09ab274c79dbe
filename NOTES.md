# Notes

## Open questions
None.

## Rules that must always hold

### Who may see and do what
| Who | Sees | Does |
|-|-|-|
| A visitor, or someone who has joined and is waiting | Nothing about the program | Signs in, and waits to be put with a contractor |
| A contractor's people | The addresses, the totals, what accepted lines found, and their own contractor's lines and orders | Write, correct, hand in and withdraw their own contractor's lines |
| A program officer | The same, every line that has been handed in, the work left, every order, and everyone's email address | Accepts and returns lines, makes, cancels and reopens orders, keeps the lists of addresses and contractors, and says who works for whom |
| An admin | What an officer sees | What an officer does, and gives out roles |

### Homes
- An address is finished only when accepted lines show both halves replaced or free of lead. A line counts only while it's accepted.
- Unknown never counts as clear, whether nobody has looked or someone looked and couldn't tell.
- Galvanized steel counts as lead.
- Where accepted lines disagree, lead wins. A later "copper" doesn't clear a half where lead was seen. Only a replacement does, or an officer returning the line that was wrong.
- Lead seen on the day of a replacement is taken to have come first, so the half is clear. Lead seen on a later day makes the half lead again.
- Every address is in exactly one of finished, half done, lead and unknown. A home with one clear half is half done, whether its other half is lead or unknown.
- Whatever the unknown halves turn out to be, the work remaining is between the best case and the worst. A half-done home that still has lead is work even in the best case.
- No home is listed twice under spellings that README.md calls the same. Addresses with different house numbers, street names, kinds of street or quarters are different homes.
- A saved list never silently loses an address. If it has two spellings of one home, the server doesn't start, changes nothing, and logs the rows' ids.
- An address is never removed, or changed into another, while a line, a line's history or an open order names it. A draft has no history, so it frees an address that it leaves.

### Lines
- A half's replacement is credited once. Two contractors never both get it, and one never gets it twice. If a half is replaced twice, an officer has to return the first replacement before accepting the second.
- The officers' list of contractors has every contractor, even one with no people. None is ever removed.
- Only a contractor's own people write or change what its lines say. No other contractor can, and no officer can.
- A line is only saved at the home that its writer chose.
- Only an officer accepts or returns a line, and never one that they wrote or handed in themselves. A line is never returned without a reason.
- An accepted line doesn't change, unless an officer returns it first.
- A line that has been handed in is never deleted, and its history is never rewritten.
- Nobody accepts or hands in a line that has changed since they saw it. That goes for a correction too, if the line has been handed in or returned meanwhile.
- An import never brings back what a contractor has corrected or withdrawn since handing it in.
- No contractor learns of another's drafts, notes, orders, or lines that aren't accepted. No officer sees what a draft says.

### Warnings
- A line that has a warning of any kind is only ever accepted by itself, by an officer who saw that warning. A request for several lines is refused if any of them has one.
- Handing in a draft never takes a warning off another line.
- No return turns a half from lead to clear unless the officer was warned of it. The warning names the half and says whether the home becomes finished, and they may go on.

### Orders
- A half never has two open orders, and a clear half has none.
- Orders never change a home's standing, the best or worst case, or anyone's credit. A line needs no order, and credit follows the accepted line.
- Only an officer makes, cancels or reopens an order, and never cancels one without a reason.
- A lead half gets an order to replace it, and an unknown half an order to inspect it. It's due on the day that it's made, or later.
- If any picked half has an open order, or its condition or its address has changed since the officer saw it, nothing is ordered, and the refusal names it.
- An order to inspect is done once its half is no longer unknown, and an order to replace once its half is clear. That happens by itself, whichever acceptance or return brings it about, and whoever's line it was.
- Done is final. If a return undoes the work, the half is listed again with no order.
- A cancelled order is only reopened while its half has no open order, its work is still to do, and its home is still listed under that address, in some spelling. Otherwise the refusal says why, and it stays cancelled.
- A reopened order is the same order, with its contractor, kind, due day and maker, and counts like any other open one. Reopening changes no other order.
- No cancellation or reopening is ever lost from an order, or rewritten. A cancelled order goes on showing its address as it was.
- Nobody reopens or cancels an order that has been reopened since they saw it, even if it was then cancelled again.

## Other rules

### Addresses, contractors and people
- An address's neighborhood can always be changed, and a contractor can be renamed.
- Names of contractors, or of neighborhoods, are the same if they differ only in case, in spacing or in characters that can't be seen. A neighborhood keeps the spelling that its other homes have.
- Someone works for one contractor at a time, and an officer for none. Their lines stay behind if they move.
- An officer can tell that an address has a draft, but only by being refused when they remove or rewrite it.
- The list sorts streets by their short forms, so First Ave comes where 1st Ave would.
- A search of the addresses for Saint, Street or St finds all three. It keeps to a quarter that's typed, unless that may be an unfinished word, as "12 N W" is for 12 N Walnut St.

### Lines and reports
- A line is in the report for the month in which its work was done. A report never closes, so a late line can still be handed in.
- A line's material is what the crew found, before any replacement. Replacing a half clears it, whatever it was.
- A line's day can't be before 2000, or later than today is anywhere on Earth.
- A contractor can't have two lines with the same address, half, material, replacement and day, unless one is withdrawn.
- A line that would pass a contractor's limit at an address is refused, along with the rest of its sheet, until some there are accepted, withdrawn or deleted. There's no limit in all.
- A contractor can edit a line until it's accepted or withdrawn. Editing a returned line hands it in again. Withdrawing is final.
- A contractor may hand in a replacement that another has been credited with, so as to dispute it.
- In a line's form, Enter picks an address only if it's the home that was typed, in any spelling. Any other takes a click or an arrow key. Until the field is left, an address that's typed out in full means whichever home is listed under it.
- If a form's address has become another home since it was picked, or since the form opened with it, nothing is saved. The form says why and keeps the rest, and the address has to be picked again. A respelling or a new neighborhood doesn't make it another home.
- A line's whole history shows in the record of every address that it has been handed in at, to officers and its own contractor. Each step gives the day of work that the line had then, and names its address if that was another. Such a record doesn't offer "Remove".
- A history or a warning may say "an address that has been removed", if that happened before histories kept their addresses.
- A report's search looks for each word in every column, so a lone letter there narrows little. That includes the words under Work, and a row's note, warnings and return's reason. It skips the "If accepted" remark, and the name of who returned a line.
- A report's Hand in and Accept take the lines that the report's search and filter leave, on all of its pages.

### Warnings
- A waiting line has these warnings, in this order, and the page asks a question before it accepts a line that has any:
  1. One for each other line on its half that clashes with it. That's a rival claim to the replacement, lead seen after a replacement, a line that disagrees, or lead seen by another contractor on a replacement's day.
  2. The pipe that it replaced had no lead.
  3. It's a replacement, and another contractor has an open order of either kind on its half. Only officers see this one.
  4. It was once handed in with another address, half, material, replacement or day. The warning gives the latest such version, and its contractor sees it too.
- The other lines that count are the accepted, the waiting, and the returned ones that saw lead and replaced nothing, until those are corrected or withdrawn.
- A line that saw lead disagrees with one that saw none, unless an accepted replacement is dated between them. A replacement that isn't accepted only explains the lead that it found itself.
- If a return's warning comes, changes or goes while its dialog is open, the next press is stopped.

### Imports
- Repeats are skipped, as is a repeat of the headings. A sheet of lines with both Note and Notes is refused.
- An import names what it leaves out, and that stays on the screen until it's closed:
  - Each column that it ignores, by its number if it has cells but no heading.
  - Each skipped address that's written differently from the listed one, with its row and the listed spelling. Case, spacing and characters that can't be seen aren't a difference.
  - Each row that's in the history of one of that contractor's lines. Those that were corrected or withdrawn come first, and those that still stand share one sentence. A repeat of a draft is only counted.
- If a reply with many thousands of names is lost on the way, the page says so, and importing the sheet again gives them.

### The overview
- It says how many half-done homes still have lead. For officers only, it counts partial replacements, which are Work left's first group, and overdue orders.
- The trend uses today's addresses and today's accepted lines, by the day of their work, so a late line changes past months.
- The pace is the accepted replacements of the last three whole months. The current month goes by UTC.

### Work left and orders
- Work left has a row for every half that isn't clear, in four groups: lead halves whose other half stands replaced, other lead halves, unknown halves whose other half is lead or replaced, and other unknown halves. The first group has the oldest replacement first, with the days since. Ties go in the address list's order, street half first.
- A row shows its open order's contractor and due day, and says if a line about that half is waiting or returned.
- Work left can be searched by address, and filtered by neighborhood, group, contractor, no order, and overdue. Ticking both of the last two shows both kinds of row.
- An officer orders the rows that they've ticked, on any page or under any search, or all those with no order that the search and filter leave, on every page. A press lists the halves that it takes, from the first, so that any can be left out.
- An open order is overdue after its due day. A replacement that's dated ahead of UTC shows in Work left as today's.
- An order to replace is still to do if its half goes back to unknown, since the returned line may only need mending. So it stays open, or can be reopened.
- Any officer can reopen an order, with no reason. It's overdue at once if its due day has passed, and it takes its address's new spelling if there is one.
- When several lines are accepted together, an order goes by what they all leave its half as.
- A contractor's open orders come first, by due day and then in the address list's order. The done and the cancelled follow together, with the latest to end first. The download has just the open ones.
- A contractor's open order says if that contractor has a line about its half that's a draft, waiting or returned, even one from before the order. The download's last column, "Our lines", has those words in that order, as in "draft, waiting".
- An address's record shows its orders, with who made each and when, and then every cancellation with its reason and every reopening, oldest first. If the address has been changed, a cancelled order stays in that record under the old one.
- Once an order's address has been removed or changed, its contractor's list has no link to the record, so it shows those steps itself if the order was ever reopened.
