# Notes

## Open questions
The brief doesn't settle these. Each says what the app does until the owner decides.

1. **Is galvanized steel "free of lead"?** It soaks up lead from the pipe before it, so it counts as lead.
2. **What if accepted lines disagree?** Lead wins. A later "copper" doesn't clear a half where lead was seen. Only a replacement does, or an officer returning the line that was wrong.
3. **What if lead is seen on the day of a replacement, or after it?** On the same day, the sighting is taken to have come first, so the half is clear. On a later day, the half is lead again. If it's then replaced a second time, an officer has to return the first replacement before accepting the second.
4. **Is a home with one clear half and one lead half "half done" or "lead"?** Half done, as is one whose other half is unknown. The overview says how many half-done homes still have lead, and they count as work even in the best case.

## Rules that must always hold

### Who may see and do what
| Who | Sees | Does |
|-|-|-|
| A visitor, or someone who has joined and is waiting | Nothing about the program | Signs in, and waits to be put with a contractor |
| A contractor's people | The addresses, the totals, what accepted lines found, and their own contractor's lines | Write, correct, hand in and withdraw their own contractor's lines |
| A program officer | The same, every line that has been handed in, and everyone's email address | Accepts and returns lines, keeps the lists of addresses and contractors, and says who works for whom |
| An admin | What an officer sees | What an officer does, and gives out roles |

### Homes
- An address is finished only when accepted lines show both halves replaced or free of lead.
- Unknown never counts as clear, whether nobody has looked or someone looked and couldn't tell.
- A line counts only while it's accepted.
- Every address is in exactly one of finished, half done, lead and unknown.
- Whatever the unknown halves turn out to be, the work remaining is between the best case and the worst.
- No address is listed twice.
- An address that a line names is never removed, or changed into another.

### Lines
- A half's replacement is credited once. Two contractors never both get it, and one never gets it twice.
- Only a contractor's own people write or change what its lines say. No other contractor can, and no officer can.
- Only an officer accepts or returns a line, and never one that they wrote or handed in themselves.
- An accepted line doesn't change, unless an officer returns it first.
- A line is never returned without a reason.
- A line that has been handed in is never deleted, and its history is never rewritten.
- Nobody accepts or hands in a line that has changed since they saw it.
- No contractor sees another's drafts, notes, or lines that aren't accepted. No officer sees a draft.

## Other rules
