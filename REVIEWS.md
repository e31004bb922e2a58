# Reviews

## 2027-01-09, after extras were added to deliveries
One small bug was found. No figure was wrong, no data was lost, and nobody could change another's part. "The small plan" is the one in src/team.tests.

### What was tried
- **In scenes:** deliveries with odd numbers typed, a double press, a lost reply, a reload, Back, a restart, and a piece's form open in another tab. Also a visitor and each role calling what isn't theirs, inviting an address that's taken, Danish and look-alike names, far dates, and random steps on the page.
- **On the built server, in Chromium:** the numbers needed, on time and with lateness, against a separate count of every allowed evening, for four parties around midnight. Also Commission printed on A4, and three plans of the largest size, each with a restart. On those, every screen of the plan opened in about a second or less, and a nudge in What if took 0.3 to 0.8 seconds.
- **Not tried:** a real mail relay, backups, a session that expires while a form is open, and data saved by an earlier release.

### Bugs
**1. A tried change that the saved plan has overtaken comes back, if What if wasn't on the screen at the time.**
- **Input:** on the small plan, the manager does all of this in one tab, with no reload.
  1. On What if, press Try beside "Move Corner from 18:30 to 18:45".
  2. On Tables, change Corner to 18:45 and save. Then change it back to 18:30 and save.
  3. On What if, set the washing time to 10, and press "Apply to the plan".
- **The right answer:** nothing is being tried when What if opens again, and Apply changes only the washing time, so Corner stays at 18:30. NOTES.md says "A change that's being tried drops out for good once the saved plan has overtaken it", and it does so if What if stays open.
- **What it did:** the move was back in the list of changes being tried, and Apply saved it with the washing time. Corner was at 18:45 again, which the manager had just undone.
- It also happens with the washing time (try 5, then save 20 and 15 on Tables), and when someone else makes the edits. The ceramicist previewed a suggestion for that move and went to Commission, while the manager accepted it and later moved Corner back. The ceramicist's What if then showed the move again, and a commission of "12 → 6".

### For the owner to decide
Each of these was seen, and may well be deliberate.
1. **Extras can hide pieces that can't be made.** This is the open question in NOTES.md. Bowl has 4 that exist and 10 that can be made, and 16 are needed, so 2 can't be made. With two agreements for 5, a delivery of 7 leaves 5 that can be made, where the ticket's subtraction gives 3. "Can't be made" falls from 2 to 0, though the ceramicist never said that they could make more. It stays at 0 if the second agreement is then withdrawn.
2. **A slip in a delivery can't be taken back.** Recording 70 for 7, against an agreement for 5, leaves 74 bowls and none that can be made. The form warns first, and the piece can be recounted, but the agreement keeps its 65 extra for good.
3. **Tables whose names only look alike aren't marked when they overlap.** "Table 1" at 18:00 and the same name at 18:10 get no mark if the second has a doubled or no-break space inside it, or an invisible character. README.md names this gap.
4. **An idea can make a piece run out without saying so.** Broth for 4 is on A, of which none exist or can be made. B has 3, and no more can be made. "Serve Broth on B" says "3 fewer to make, and 3 fewer that can't be made", and only trying it shows that B is then 1 short. NOTES.md says that an idea's figures are totals.
5. **A suggestion can be accepted again if the plan changes and then changes back.** One to move Corner from 18:30 to 18:45 was accepted after Corner had gone to 19:00 and back to 18:30. NOTES.md says "not once something that it would change has changed", which could be read either way.
6. **A delivery is refused once if its agreement became overdue while Commission was open.** It says "this has changed since you opened it", though nobody changed anything and no figure moved (rule 18). The second press goes through.

## 2027-01-09, a second look at the same code
This went where the review above didn't, and found one more small bug. No figure was wrong, and no data was lost. The bug above is still open.

### What was tried
All of it was on the built server and in Chromium, unless it says otherwise.
- **An upgrade:** data saved by the release before allowances and extras (9d66170), with a part delivery, a withdrawal and a waiting suggestion. It opened unchanged, and forms left open from that release were told to reload.
- **Sessions and accounts:** a session that ends with a form open, by disabling the account and, in a scene, by waiting 31 days. The typing was kept for the same person, and was gone for another. Also two admins demoting each other at once, a withdrawn invitation's link, and ADMIN_EMAIL set to the chef's address.
- **Mail:** a small relay on this machine, Danish addresses, and a relay that's down until after a restart.
- **Crashes:** ten callers delivering at once, while the server was killed three times. The shelf, the agreements and the history all came to 938 deliveries, of which 937 had been answered.
- **Forms and What if:** a course or a piece that changes under its open form, "1.000" and "2,5" as counts, half a date, "Skål" spelled in two ways, and moving a course by keyboard. In a scene, trying another change while Apply is on its way.
- **How screens look:** long Danish names, Tables at widths from 390 to 1,920, and Evening, Tables and a Commission of 40 pieces on A4.
- **Size:** a largest plan with 40 waiting suggestions, each moving all 80 parties. What if opened in 0.7 seconds, and a nudge took 0.5.
- **Not tried:** backups, since `stet deploy` needs a tool that this machine lacks, a relay with TLS or a login, and any browser but Chromium.

### Bugs
**1. On Tables, the mark for overlapping sittings is hidden if the table's name is about 19 characters or longer.**
- **Input:** on the small plan, where a meal takes 70 minutes, add "Table by the window" at 20:00 and again at 20:10. Open Tables in a window that's 1,280 wide.
- **The right answer:** the 20:10 row has the warning mark, as it does for "Table 1". NOTES.md says "If their booked times overlap, that's marked but allowed", and a name may have 60 characters.
- **What it did:** the row read "Table by the window…", with no mark, so the manager isn't warned on the screen where they book the table twice. Pointing at the name didn't bring the mark back.
- It was the same at widths of 820 and 1,440, and the column is no wider at 1,920. The mark does show on a phone, on paper and in What if. It's still in the page, so a test that only looks for the element would pass.

### For the owner to decide
Each of these was seen, and may well be deliberate.
1. **A suggestion's card doesn't say that it would book a table twice.** Window sits at 18:00 and 19:10, and the chef suggests moving the second sitting to 19:05. The manager's screen has no mark until they preview or accept it.
2. **A suggestion that's previewed and then applied can only be declined.** The manager presses Preview and then "Apply to the plan". The card stays, saying "The plan has changed since", and still counts in their badge. Clearing it puts "Declined chef's suggestion: Move Corner from 18:30 to 18:35" in the history, though that move was made.
3. **An agreement goes back to an old name when its piece is removed.** "Prototype" was agreed, renamed "Tide bowl", delivered and removed. Its agreement then said "Prototype" again. The history has "Changed Tide bowl: 0 exist, and 9 more can be made" for the renaming, so nothing there ties the two names together.
4. **Long names are cut short on Tables and in a piece's "Where they are".** At a width of 1,280, "Vinduesbordet mod havnen 1" and "Vinduesbordet mod havnen 2" look the same in both. In "Where they are", the cut also takes off the sitting's time.
5. **The admin isn't told when an invitation can't be mailed.** Inviting søren@example.com succeeded, but the relay didn't take such addresses, so the mail was given up at once. Only the server's log said so.
