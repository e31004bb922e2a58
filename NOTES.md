# Notes

## Open questions
None.

## Rules that must always hold
"The two figures" are the commission and how many can't be made, as totals over all pieces.

1. Each person edits only their own part, and sees only what this table gives them. Anyone who is signed in may try changes, and suggest them to the person whose part they are.

   | Who | May see | May change |
   |-|-|-|
   | Chef | The whole plan | The menu: its courses, their order and pace, and the piece for each |
   | Dining room manager | The whole plan | The tables' times, the party sizes, the washing time and the allowances for lateness |
   | Ceramicist | The whole plan | The pieces, how many exist and can be made, and the agreements |
   | Viewer | The whole plan | None of the plan |
   | Admin | The whole plan, and email addresses | Accounts and roles, and none of the plan |
   | Anyone else | A made-up example | Nothing. People only join by an admin's invitation |

2. A piece is busy from plating until it's washed, and the number needed is the most that are busy at once on any evening when every party is within its allowance. So raising an allowance never lowers it, and with all of them at 0, every figure is the on-time one.
3. The late parties that a piece's screen names really do make that many busy at that minute.
4. A course is never served on a piece that has been removed, and Commission never leaves out a course without saying so.
5. Nothing alters a quantity that the ceramicist has agreed to make, and the commission never falls below what's agreed and undelivered.
6. The ceramicist is never down for more than they can make.
7. A delivery raises how many exist by exactly the number that arrived, and changes no agreement but its own. No delivery or withdrawal is undone.
8. Trying or suggesting a change alters nothing. When the person whose part it is applies or accepts it, exactly that change is saved and the two figures move just as they were shown, or else nothing changes.
9. Nobody agrees to, delivers, removes or overwrites something of the plan, its agreements or its suggestions that changed after they saw it. Nor is anyone refused over figures that haven't changed, or because time passed before they delivered or withdrew.
10. A tried change that the saved plan has overtaken drops out for good, whoever made the edit and whichever screen is showing. README.md gives the one limit.
11. Trying an idea changes the two figures by exactly what it said, and never leaves more that can't be made. If one of the changes that What if looks at would leave fewer, an idea that does so is offered.
12. Every change to the plan is in the history, with the commission as it left it. Nobody acts in another's name, and the history is never rewritten.
13. The history never says that a suggestion was declined when all of it was in the plan.

## Other rules that a user would notice

### The menu and the tables
- Every table is served the whole menu at the chef's pace, counted from when it's seated.
- A piece that's shared between two is rounded up, so a party of three takes two.
- The washing time runs from clearing until the piece is ready to plate, so one that's washed at 19:30 can be plated at 19:30. It's the same for every piece, however many are waiting.
- A time before 05:00 belongs to the end of the evening, after midnight.
- A course that has no piece takes its time, and uses no piece. Evening, Commission, the form for agreeing and What if name such courses in the menu's order, and that stops no agreement. What if goes by the plan that's being tried, or by the saved one while there's nothing to try.
- A course is only moved if the whole menu is still as the chef saw it.
- Two parties with the same name are sittings at one table. If their booked times overlap, that's marked but allowed.
- That mark is seen with any name, and names and times are whole on Tables and in a piece's two lists, at any width from 390 to 1,920 and on paper. A long name takes more lines, and a narrow list's rows become cards.

### Lateness
- An allowance is from 0 to 60 whole minutes, and the usual one starts at 0. A party may have its own in place of that, even 0, and follows the usual one while its own is blank.
- Each party may be late by any whole number of minutes up to its allowance, whatever the others do, even another sitting at its table. Its whole meal moves with it, and each piece has its own worst evening.
- Where lateness raises a piece's need, Evening, Commission, the form for agreeing and the piece's screen give the on-time number beside it. Agreeing is held to the number needed.
- That piece's screen also gives the first minute at which that many can be busy, the parties that must be late for it, each by the fewest minutes, and where every piece then is. If lateness doesn't raise the need, nobody is named, and the minute is the on-time one.
- A piece's charts on Evening and on its own screen draw the on-time evening, with an outline of the most that could be busy in each minute. What if's charts draw that most.
- Evening's stacked chart and busiest minute are on time. They say so once any allowance is above 0, even a usual one that no party follows.
- A piece's margin is the largest allowance, given to every party alike in place of those that are set, that those which exist and those agreed would cover. Commission and the piece's screen give it if any are needed. At 60 it's "60 minutes or more", and a piece that falls short even on time says that instead.

### Pieces, agreements and deliveries
- No two pieces share a name.
- A piece can't be removed while any are agreed and undelivered. Once it's removed, its agreements go by the name that they were agreed under.
- How many more can be made includes what's been agreed, until that's delivered.
- No spares are counted for breakage, though the ceramicist may agree to make more than are needed.
- An agreement's date can't be one that has passed in Denmark, and it's overdue from the day after.
- A delivery of more than is left completes its agreement, and the rest are extras. The form starts at what's left, and says how many of a larger number would be extra.
- All that arrive are taken from how many can be made, which stops at what's still agreed of that piece. A delivery isn't refused for using up that room, but is if more than 9,999 of the piece would exist.
- An agreement with extras reads "All delivered, and 2 extra", and that delivery is one event, such as "Delivered 7 × Bowl, 2 of them extra".
- The ceramicist may withdraw what's undelivered, since a firing can fail. An agreement that's complete or withdrawn takes no delivery.
- Commission has its on-time numbers, its extras and its warning about courses on paper too.

### What if
- It looks at serving a course on another piece of the same kind, hollow or flat, and at moving a table by 15 or 30 minutes, though not onto another of its sittings as they're booked.
- A change is worth trying if it leaves fewer that can't be made, whatever it does to the commission, or if it lowers the commission and leaves no more that can't be made.
- The best change leaves the fewest that can't be made, and then the smallest commission. Each course or party has at most one idea, and the best two are shown for each part.
- Each idea says in plain words what it does to the two figures, and never says "0 fewer" or gives a negative number.
- It says that nothing would help only when none of the changes that it looks at is worth trying, and adds that only pieces of the same kind were tried.
- Ideas are weighed with the usual allowance that's being tried, but changing it is never an idea. A party with its own allowance keeps that, even when it's moved.
- When changes to both parts are being tried, each part's list shows what its changes alone would do to the saved plan's two figures, and Apply is held to those. The figures at the top, the charts and the ideas go by everything that's being tried.
- If Apply or Accept is refused because a figure has moved, the person is asked to look again. The changes are still being tried or the suggestion still waits, and the next press goes through. Any other reason to refuse is given first.
- A tried change that isn't overtaken lasts from screen to screen, until a reload. The example has tried changes of its own.

### Suggestions
- A suggestion is accepted whole or not at all. It can be accepted whenever all that it would change is as it found it, even if that changed and changed back.
- Each person may have 10 waiting. Changes that are already waiting, in any order, can't be suggested again.
- A card leaves out how many can't be made if the suggestion wouldn't change that. Accept is still held to that number, which What if has at the top.
- Preview tries a suggestion by itself. It asks first if that would drop a change that no waiting suggestion has.
- While the saved plan has all that a suggestion asks for, however it got there, its card says "Already in the plan" and offers Clear in place of Preview, Accept and Decline. The badge and Evening's "Answer 1 suggestion" leave it out, and its author may take it back.
- A suggestion about a course or a party that has been removed isn't in the plan, even if another is added with the same name.
- Clearing changes none of the plan, and its event reads "Cleared mads's suggestion, which was already in the plan: …". Whether the event is that or "Declined" goes by the saved plan when the press arrives, and not by the button.

### Accounts and speed
- An account has one role, so a chef who is also the admin needs two accounts.
- An invitation that can't be mailed shows only in the server's log.
- The last admin to choose someone's role, or to disable or enable them, decides, even from a screen that's behind.
- On the largest plan, with 60 minutes allowed, a nudge in What if takes at most twice as long as it did before there were allowances.
