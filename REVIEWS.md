# Reviews

## 2027-01-09, at 6372ab0
I read the server and the page, and then tried the built server and the screens. That covered strangers and rivals, eight reopenings at once, two rival acceptances at once, lost replies, double presses, and a kill in the middle of cancelling and reopening. It also covered odd sheets, addresses, neighborhoods and queries, an order going overdue on an open screen, a phone, 1,300 people, and 60,000 addresses with 20,000 lines in one month (no call took over half a second).

I found two bugs. Neither gave a wrong standing or credit, and I found none in reopening or "Our lines".

### Bugs
**1. A report's search misses what a line found, and whether the pipe was replaced.**
- Input: Acme hands in twelve lines for February 2027, at 2 to 13 Oak Rd. Four saw copper, four saw lead and four replaced lead. The copper line at 2 Oak Rd has the note "no lead here", and an officer returns the one at 13 with "Photo is blurry". The officer opens that report and searches for `lead`.
- Right answer: nine lines, which are the eight whose Work column says "Saw lead" or "Replaced lead", and the one with that note. NOTES.md says "A report's search looks for each word in every column."
- What it did: it showed only the copper line at 2 Oak Rd, with "1–1 of 1" and "Accept 1 line with no warnings". So the report seems to have no lead in it. `copper`, `replaced`, `private half` and `blurry` each found nothing, though the Work or Remarks column shows those words.

**2. Two dittos side by side in a sheet with commas run together, and the row is saved wrong.**
- Input: an officer imports these addresses, typed by hand.

      Address,Neighborhood,Ward
      1 Ash St,Mill,3
      2 Ash St,","

- Right answer: it's refused, naming row 3. NOTES.md says "A sheet is refused if a stray quotation mark, such as a ditto, would run its cells together." Its one exception is a mark that's followed by words.
- What it did: it said "Added 2 addresses", with a notice only that Ward was ignored, and listed 2 Ash St in a neighborhood named ",".
- A sheet of lines loses its note the same way. Under `Address,Half,Material,Replaced,Day,Crew,Truck,Note`, the row `11 Elm St,street,lead,no,2026-03-02,",",gooseneck left in` became a draft with no note. The notices named only Crew and Truck.

### For the owner to decide
These look deliberate, or NOTES.md or README.md names them. I saw each happen, and each could hurt someone. The worst is first.

1. **A replacement that's never accepted can silence a warning about lead.** A home's private half is clear. Brook's line saw lead on its street half on December 1 and Acme's saw copper on February 1, and both are waiting with a warning. Acme hands in a replacement dated January 5, and the warning on its copper line goes. "Accept 1 line with no warnings" then finishes the home, and it stays finished when Acme withdraws the replacement. Brook's line is still waiting, and has the warning again. Should only an accepted replacement explain such a difference?
2. **Lead can drop out of sight once its line is returned.** An accepted line that saw lead is returned, and its contractor withdraws it. A later copper line then has no warning, and finishes the home. The same goes for a returned line that replaced lead in September, beside a copper line from August.
3. **A mark and then words can swallow rows of a sheet with commas.** With the note `"old pipe` on row 2 and `size 3/4"` on row 4, the import added one copper draft and named nothing. Rows 3 and 4, which both saw lead, were lost. A sheet of addresses loses homes the same way.
4. **A half that's really replaced twice can't be cleared without the first contractor losing its credit.** Acme replaces it, Bolt later sees lead, and the officer orders Bolt to replace it. Bolt's line is refused until Acme's is returned.
5. **A spelling that isn't on README.md's list is paid twice.** "1 Eleventh St" and "1 11th St" were both listed, and two contractors were each credited with the street half.
6. **A second home with the same address is skipped without being named.** Importing `12 Main St,North` and `12 Main St,South` lists the first, and only counts the second as a repeat.
7. **A house number in a report's search also matches the day.** In a 2027 report with 13 lines on Oak Rd, `27 Oak Rd` or `20 Oak Rd` leaves all 13, and the button offers to accept them all.
8. **Removing an address puts its cancelled orders out of every officer's sight,** and they can't be reopened. The question that's asked first doesn't mention them.
9. **An address that was listed by mistake counts for ever** once a line about it has been handed in, even if that's withdrawn. So the worst case never reaches zero.
10. **Days go by UTC,** so in the Americas an order shows as overdue on the afternoon or evening of its due day.
