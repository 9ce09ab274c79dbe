# Reviews

## 2027-01-09, at 6372ab0
I read the server and the page, and then tried the built server and the screens. That covered strangers and rivals, eight reopenings at once, two rival acceptances at once, lost replies, double presses, and a kill in the middle of cancelling and reopening. It also covered odd sheets, addresses, neighborhoods and queries, an order going overdue on an open screen, a phone, 1,300 people, and 60,000 addresses with 20,000 lines in one month (no call took over half a second).

I found two bugs. Neither gave a wrong standing or credit, and I found none in reopening or "Our lines".

### Bugs
**1. A report's search misses what a line found, and whether the pipe was replaced.**
- Input: Acme hands in twelve lines for February 2027, at 2 to 13 Oak Rd. Four saw copper, four saw lead and four replaced lead. The copper line at 2 Oak Rd has the note "no lead here", and an officer returns the one at 13 with "Photo is blurry". The officer opens that report and searches for `lead`.
- Right answer: nine lines, which are the eight whose Work column says "Saw lead" or "Replaced lead", and the one with that note. NOTES.md says "A report's search looks for each word in every column."
- What it did: it showed only the copper line at 2 Oak Rd, with "1–1 of 1" and "Accept 1 line with no warnings". So the report seems to have no lead in it. `copper`, `replaced`, `private half` and `blurry` each found nothing, though the Work or Remarks column shows those words.

**2. Two dittos side by side in a sheet with commas run together, and the row is saved wrong.**
- Input: an officer imports these addresses, typed by hand.

      Address,Neighborhood,Ward
      1 Ash St,Mill,3
      2 Ash St,","

- Right answer: it's refused, naming row 3. NOTES.md says "A sheet is refused if a stray quotation mark, such as a ditto, would run its cells together." Its one exception is a mark that's followed by words.
- What it did: it said "Added 2 addresses", with a notice only that Ward was ignored, and listed 2 Ash St in a neighborhood named ",".
- A sheet of lines loses its note the same way. Under `Address,Half,Material,Replaced,Day,Crew,Truck,Note`, the row `11 Elm St,street,lead,no,2026-03-02,",",gooseneck left in` became a draft with no note. The notices named only Crew and Truck.

### For the owner to decide
These look deliberate, or NOTES.md or README.md names them. I saw each happen, and each could hurt someone. The worst is first.

1. **A replacement that's never accepted can silence a warning about lead.** A home's private half is clear. Brook's line saw lead on its street half on December 1 and Acme's saw copper on February 1, and both are waiting with a warning. Acme hands in a replacement dated January 5, and the warning on its copper line goes. "Accept 1 line with no warnings" then finishes the home, and it stays finished when Acme withdraws the replacement. Brook's line is still waiting, and has the warning again. Should only an accepted replacement explain such a difference?
2. **Lead can drop out of sight once its line is returned.** An accepted line that saw lead is returned, and its contractor withdraws it. A later copper line then has no warning, and finishes the home. The same goes for a returned line that replaced lead in September, beside a copper line from August.
3. **A mark and then words can swallow rows of a sheet with commas.** With the note `"old pipe` on row 2 and `size 3/4"` on row 4, the import added one copper draft and named nothing. Rows 3 and 4, which both saw lead, were lost. A sheet of addresses loses homes the same way.
4. **A half that's really replaced twice can't be cleared without the first contractor losing its credit.** Acme replaces it, Bolt later sees lead, and the officer orders Bolt to replace it. Bolt's line is refused until Acme's is returned.
5. **A spelling that isn't on README.md's list is paid twice.** "1 Eleventh St" and "1 11th St" were both listed, and two contractors were each credited with the street half.
6. **A second home with the same address is skipped without being named.** Importing `12 Main St,North` and `12 Main St,South` lists the first, and only counts the second as a repeat.
7. **A house number in a report's search also matches the day.** In a 2027 report with 13 lines on Oak Rd, `27 Oak Rd` or `20 Oak Rd` leaves all 13, and the button offers to accept them all.
8. **Removing an address puts its cancelled orders out of every officer's sight,** and they can't be reopened. The question that's asked first doesn't mention them.
9. **An address that was listed by mistake counts for ever** once a line about it has been handed in, even if that's withdrawn. So the worst case never reaches zero.
10. **Days go by UTC,** so in the Americas an order shows as overdue on the afternoon or evening of its due day.

## 2027-01-09, a second review, at bc84d9d
I looked where the review above didn't, using the built server and Chromium.
- Accounts: invitations, roles, disabling, moving someone who has a screen open, and two admins demoting each other at once.
- Forms: those that are interrupted, reloaded, used twice or edited by two people, and picking an address by Enter, Tab and the pointer, also on a slow line.
- Files: 700 generated sheets with commas, semicolons and tabs, other encodings and line endings, and the download imported again.
- Saved data: cut short, damaged, missing, reached through a link, and opened by a second server.
- Sizes: in the browser, 60,000 addresses with 20,000 lines in one report, where opening it, handing in and accepting each took under a second. On the server, 100,000 accepted lines and 20,000 orders, where no call took over half a second.

I found one bug. The program hasn't changed since the review above, so its two are still open.

### Bug
**A line goes to another home than the one in its form, if an officer changes that address while the form is open.**
- Input: the list has 13 Elm St and 30 Elm St, and no line or order names 30. An officer returns Acme's replacement of 13 Elm St's street half with "Wrong house". Acme presses Edit and picks 30 Elm St. The officer then changes the address 30 Elm St to 80 Elm St. Five seconds later Acme's form still says 30 Elm St, and Acme presses "Hand in again".
- Right answer: the press is stopped, since the home that Acme picked is no longer listed. Nobody reported work at 80 Elm St, so that half is unknown, and unknown never counts as clear. NOTES.md has an order refused in the same case.
- What it did: it handed the line in at 80 Elm St. The form closed with no message, and the screen behind it didn't show that address. "Accept 1 line with no warnings" then made 80 Elm St half done and credited Acme. Its history doesn't mention 30 Elm St, and the address can't be changed back.
- "Add a line" in Our reports does the same. A form that said 20 Elm St saved a draft at 200 Pine Rd, though the report that opens next does show that.

### For the owner to decide
These are in addition to the ten above. I saw each happen, and the worst is first.

1. **A contractor can clear a warning about lead by changing a line's day, and no screen shows the change.** Bolt's accepted line saw lead on November 10, and Acme's replacement of November 1 is returned for that reason. Acme changes the day to November 15. The line comes back with no warning and no sign of its return in the report, and "Accept 1 line with no warnings" finishes the home. The record's history has the return, but both hand-ins read "street half, replaced lead", with no day of work. Should it show what a correction changed?
2. **A deleted draft comes back with the next import, and can clear the wrong home.** README.md names this. Acme's sheet has a replacement at 12 Oak St, so they delete that draft and type it in at 14 Oak St. Importing the grown sheet adds 12 Oak St again and names nothing. Both lines are accepted with no warning, so one job clears two homes' halves and is credited twice.
3. **A replacement of "Couldn't tell" has no warning, even where accepted lines show no lead.** Bolt's accepted line saw copper on August 1. Acme's "Replaced an unknown pipe" of September 1 went through "Accept 1 line with no warnings", and was credited. Should it be questioned, as a replacement of copper is?
4. **An officer can act as any contractor without an admin.** README.md says that the rules go by account. Olga invited `olga+crew@example.com` to Acme under the name "ann", which one of Acme's people has. With it she read and deleted Acme's draft and handed in a replacement, which she then accepted as herself. The history says that ann handed it in and Olga accepted it.
5. **A home's record loses all trace of a line that's moved to another address.** Lead at 14 Elm St was accepted and then returned, and Acme corrected the line to 15 Elm St. The record for 14 then had no lines and no history, as if nobody had ever reported lead there. It also offered "Remove", which was refused.
6. **A crew that couldn't tell may be sent twice.** Once Acme's "Couldn't tell" is accepted, its order to inspect stays open and mentions no line, so it looks just like one that nobody has been to.
