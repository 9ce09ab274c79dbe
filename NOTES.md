# Notes

## Open questions
The brief doesn't settle these. Each says what the app does until the owner decides.

1. **Is galvanized steel "free of lead"?** It soaks up lead from the pipe before it, so it counts as lead.
2. **What if accepted lines disagree?** Lead wins. A later "copper" doesn't clear a half where lead was seen. Only a replacement does, or an officer returning the line that was wrong.
3. **What if lead is seen on the day of a replacement, or after it?** On the same day, the sighting is taken to have come first, so the half is clear. On a later day, the half is lead again. If it's then replaced a second time, an officer has to return the first replacement before accepting the second.
4. **Is a home with one clear half and one lead half "half done" or "lead"?** Half done, as is one whose other half is unknown. The overview says how many half-done homes still have lead, and they count as work even in the best case.

## Rules that must always hold

### Who may see and do what
| Who | Sees | Does |
|-|-|-|
| A visitor, or someone who has joined and is waiting | Nothing about the program | Signs in, and waits to be put with a contractor |
| A contractor's people | The addresses, the totals, what accepted lines found, and their own contractor's lines | Write, correct, hand in and withdraw their own contractor's lines |
| A program officer | The same, every line that has been handed in, and everyone's email address | Accepts and returns lines, keeps the lists of addresses and contractors, and says who works for whom |
| An admin | What an officer sees | What an officer does, and gives out roles |

### Homes
- An address is finished only when accepted lines show both halves replaced or free of lead.
- Unknown never counts as clear, whether nobody has looked or someone looked and couldn't tell.
- A line counts only while it's accepted.
- Every address is in exactly one of finished, half done, lead and unknown.
- Whatever the unknown halves turn out to be, the work remaining is between the best case and the worst.
- No address is listed twice.
- An address that a line names is never removed, or changed into another.

### Lines
- A half's replacement is credited once. Two contractors never both get it, and one never gets it twice.
- Only a contractor's own people write or change what its lines say. No other contractor can, and no officer can.
- Only an officer accepts or returns a line, and never one that they wrote or handed in themselves.
- An accepted line doesn't change, unless an officer returns it first.
- A line is never returned without a reason.
- A line that has been handed in is never deleted, and its history is never rewritten.
- Nobody accepts or hands in a line that has changed since they saw it.
- No contractor sees another's drafts, notes, or lines that aren't accepted. No officer sees a draft.

## Other rules
- A line is in the report for the month in which its work was done. A report never closes, so a late line can still be handed in.
- A line's material is what the crew found, before any replacement. Replacing a half clears it, whatever it was.
- A line's day can't be before 2000, or later than today is anywhere on Earth.
- A contractor can't have two lines with the same address, half, material, replacement and day, unless one is withdrawn.
- A contractor can edit a line until it's accepted or withdrawn. Editing a returned line hands it in again. Withdrawing is final.
- A contractor may hand in a replacement that another has been credited with, so as to dispute it.
- An officer is warned of rival claims, of lines that disagree, of lead seen after a replacement, and of a replaced pipe that had no lead. They accept such a line by itself, after a question.
- An officer can tell that an address has a draft, but only by being refused when they remove or rewrite it.
- An address's neighborhood can always be changed. A contractor can be renamed, but never removed.
- Someone works for one contractor at a time, and an officer for none. Their lines stay behind if they move.
- Addresses are the same if they differ only in case, accents, spaces, periods, commas, # or the usual short forms, such as St and N.
- An import takes up to 20,000 addresses or 1,000 lines. One wrong row stops all of it, and repeats are skipped. A day such as 2/9/2027 has its month first.
- One press hands in or accepts up to 1,000 lines.
- The trend uses today's addresses and today's accepted lines, by the day of their work, so a late line changes past months.
- The pace is the accepted replacements of the last three whole months. The current month goes by UTC.
