# Reviews

## 2027-01-09, after extras were added to deliveries
One small bug was found. No figure was wrong, no data was lost, and nobody could change another's part. "The small plan" is the one in src/team.tests.

### What was tried
- **In scenes:** deliveries with odd numbers typed, a double press, a lost reply, a reload, Back, a restart, and a piece's form open in another tab. Also a visitor and each role calling what isn't theirs, inviting an address that's taken, Danish and look-alike names, far dates, and random steps on the page.
- **On the built server, in Chromium:** the numbers needed, on time and with lateness, against a separate count of every allowed evening, for four parties around midnight. Also Commission printed on A4, and three plans of the largest size, each with a restart. On those, every screen of the plan opened in about a second or less, and a nudge in What if took 0.3 to 0.8 seconds.
- **Not tried:** a real mail relay, backups, a session that expires while a form is open, and data saved by an earlier release.

### Bugs
**1. A tried change that the saved plan has overtaken comes back, if What if wasn't on the screen at the time.**
- **Input:** on the small plan, the manager does all of this in one tab, with no reload.
  1. On What if, press Try beside "Move Corner from 18:30 to 18:45".
  2. On Tables, change Corner to 18:45 and save. Then change it back to 18:30 and save.
  3. On What if, set the washing time to 10, and press "Apply to the plan".
- **The right answer:** nothing is being tried when What if opens again, and Apply changes only the washing time, so Corner stays at 18:30. NOTES.md says "A change that's being tried drops out for good once the saved plan has overtaken it", and it does so if What if stays open.
- **What it did:** the move was back in the list of changes being tried, and Apply saved it with the washing time. Corner was at 18:45 again, which the manager had just undone.
- It also happens with the washing time (try 5, then save 20 and 15 on Tables), and when someone else makes the edits. The ceramicist previewed a suggestion for that move and went to Commission, while the manager accepted it and later moved Corner back. The ceramicist's What if then showed the move again, and a commission of "12 → 6".

### For the owner to decide
Each of these was seen, and may well be deliberate.
1. **Extras can hide pieces that can't be made.** This is the open question in NOTES.md. Bowl has 4 that exist and 10 that can be made, and 16 are needed, so 2 can't be made. With two agreements for 5, a delivery of 7 leaves 5 that can be made, where the ticket's subtraction gives 3. "Can't be made" falls from 2 to 0, though the ceramicist never said that they could make more. It stays at 0 if the second agreement is then withdrawn.
2. **A slip in a delivery can't be taken back.** Recording 70 for 7, against an agreement for 5, leaves 74 bowls and none that can be made. The form warns first, and the piece can be recounted, but the agreement keeps its 65 extra for good.
3. **Tables whose names only look alike aren't marked when they overlap.** "Table 1" at 18:00 and the same name at 18:10 get no mark if the second has a doubled or no-break space inside it, or an invisible character. README.md names this gap.
4. **An idea can make a piece run out without saying so.** Broth for 4 is on A, of which none exist or can be made. B has 3, and no more can be made. "Serve Broth on B" says "3 fewer to make, and 3 fewer that can't be made", and only trying it shows that B is then 1 short. NOTES.md says that an idea's figures are totals.
5. **A suggestion can be accepted again if the plan changes and then changes back.** One to move Corner from 18:30 to 18:45 was accepted after Corner had gone to 19:00 and back to 18:30. NOTES.md says "not once something that it would change has changed", which could be read either way.
6. **A delivery is refused once if its agreement became overdue while Commission was open.** It says "this has changed since you opened it", though nobody changed anything and no figure moved (rule 18). The second press goes through.
