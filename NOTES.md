# Notes

## Open questions
None.

## Rules that must always hold
| Who | May see | May change |
|-|-|-|
| Chef | The whole plan | The menu: its courses, their order and pace, and the piece for each |
| Dining room manager | The whole plan | The tables' times, the party sizes, the washing time and the allowances for lateness |
| Ceramicist | The whole plan | The pieces, how many exist and can be made, and the agreements |
| Viewer | The whole plan | None of the plan |
| Admin | The whole plan, and email addresses | Accounts and roles, and none of the plan |
| Anyone else | A made-up example | Nothing. People join by the admin's invitation |

Anyone who is signed in may try changes, and suggest them to the person whose part they are.

1. Each person edits only their own part.
2. A piece is busy from plating until it's washed.
3. The number needed of a piece is the most that are busy at once, on any evening when every party is within its allowance. With that many, no such evening runs out, and with one fewer, some such evening does.
4. No change to the menu, or to anything else, alters a quantity that the ceramicist has agreed to make.
5. The commission never falls below what's agreed and undelivered.
6. The ceramicist is never down for more than they can make.
7. A course is never served on a piece that has been removed.
8. Trying or suggesting a change alters nothing until the person whose part it is accepts it.
9. Nobody agrees to, delivers, removes or overwrites something that changed after they saw it. This is about the plan, its agreements and its suggestions, and not about accounts.
10. Nobody acts in another's name, and the history is never rewritten.
11. If one of the changes that What if looks at would leave fewer that can't be made, an idea that does so is offered.
12. No idea leaves more that can't be made.
13. Trying an idea changes the commission, and how many can't be made, by exactly what it said.
14. No delivery or withdrawal is undone, and every delivery reaches the shelf.
15. Every change to the plan is in the history, with the commission as it left it.
16. Applying or accepting changes saves exactly what was tried or suggested.
17. Applying or accepting changes the two figures just as the person was shown, or it changes nothing. "The two figures" are the commission and how many can't be made, as totals over all pieces.
18. Nobody is refused over figures that haven't changed.
19. Commission never leaves out a course without saying so.
20. The late parties that a piece's screen names really do make that many busy at that minute.
21. Raising an allowance never lowers a number needed, and with all of them at 0, every figure is the on-time one.
22. A delivery that's recorded raises how many exist by exactly the number that arrived.
23. A delivery changes no agreement but its own, and never the quantity that was agreed.
24. A tried change that the saved plan has overtaken doesn't come back by going to another screen.
25. The history never says that a suggestion was declined when all of it was in the plan.
26. Time passing is never by itself a reason to refuse delivering or withdrawing an agreement.

## Other rules that a user would notice
- A piece that's washed at 19:30 can be plated again at 19:30.
- The chef says how long a course takes, as part of the menu.
- A course is only moved if the menu is still as the chef saw it.
- Every table is served the whole menu at the same pace, counted from when it's seated.
- The washing time runs from clearing until the piece is ready to plate. It's the same for every piece, however many are waiting.
- An allowance is how late a party may sit down, from 0 to 60 whole minutes. The usual one starts at 0. A party may have its own in place of that, even 0, and follows the usual one while its own is blank.
- Each party may be late by any whole number of minutes up to its allowance, whatever the others do, even another sitting at its table. Its whole meal moves with it. Each piece has its own worst evening.
- Where lateness raises a piece's need, Evening, Commission (on paper too), the form for agreeing and the piece's screen give the on-time number beside it. Agreeing is held to the number needed, and not to the on-time one.
- That piece's screen also gives the first minute at which that many can be busy, the parties that must be late for it, each by the fewest minutes, and where every piece then is. If lateness doesn't raise the need, nobody is named, and the minute is the on-time one.
- A piece's charts on Evening and on its own screen draw the on-time evening, with an outline of the most that could be busy in each minute. What if's charts draw that most.
- Evening's stacked chart and busiest minute are on time. They say so once any allowance is above 0, even a usual one that no party follows.
- A piece's margin is the largest allowance, given to every party alike, that those which exist and those agreed would cover. It ignores the allowances that are set. Commission and the piece's screen give it if any of the piece are needed. At 60 it's "60 minutes or more", and a piece that falls short even on time says that instead.
- A time before 05:00 belongs to the end of the evening, after midnight.
- A course that has no piece yet takes its time, and uses no piece. Evening, Commission (on paper too), the form for agreeing and What if name such courses, in the menu's order. What if goes by the plan that's being tried, or by the saved one while there's nothing to try. Agreeing is still allowed.
- A piece that's shared between two is rounded up, so a party of three takes two.
- No spares are counted for breakage, though the ceramicist may agree to make more than are needed.
- How many more can be made includes what's been agreed, until that's delivered.
- The commission for a piece is how many more are needed than exist, or how many are agreed and undelivered if that's more. It includes any that can't be made, which are shown apart.
- A delivery may be for more than is left of its agreement. That completes the agreement, and those beyond it are extras, which count toward no other.
- All that arrive, extras too, are added to how many exist. They're taken from how many can be made, which stops at what's still agreed of that piece, and so at 0 if nothing is. A delivery isn't refused for using up that room, since the pieces have arrived.
- An agreement that's complete or withdrawn takes no delivery, and a delivery is refused if more than 9,999 of the piece would exist.
- The form for delivering starts at what's left. While a larger number is typed, it says how many of them would be extra.
- An agreement with extras reads "All delivered, and 2 extra", on Commission (on paper too) and on the piece's screen. Its delivery is one event in the history, such as "Delivered 7 × Bowl, 2 of them extra".
- The ceramicist may withdraw what's undelivered of an agreement, since a firing can fail. The quantity that was agreed stays on record.
- An agreement's date can't be one that has passed in Denmark. It's overdue from the day after. Becoming overdue isn't a change to it, so it stops no delivery or withdrawal.
- No two pieces share a name, whatever its case. A piece can't be removed while any are agreed and undelivered. A removed piece's agreements go by the name that they were agreed under.
- Two parties with the same name, whatever its case and the spaces at its ends, are sittings at one table. If their booked times overlap, that's marked but allowed. The mark is seen with any name, at any width from 390 to 1,920 and on paper.
- On Tables and in a piece's two lists of where they are, names and times are shown whole, at those widths and on paper. A long name takes more lines, and where a piece's list is narrow its rows become cards.
- What if looks at serving a course on another piece of the same kind, hollow or flat, and at moving a table by 15 or 30 minutes, though not onto another of its sittings as they're booked.
- Another usual allowance can be tried, applied and suggested, as a washing time can. A party with its own keeps that, even when it's moved. Ideas are weighed with the allowances being tried, but changing an allowance is never an idea.
- A change is worth trying if it leaves fewer that can't be made, whatever it does to the commission, or if it lowers the commission and leaves no more that can't be made.
- The best change leaves the fewest that can't be made, and then the smallest commission. Each course or party has at most one idea, and the best two are shown for each part.
- An idea's figures are totals over all pieces, so it may end a lack of one piece and begin a lack of another.
- Each idea says in plain words what it does to both figures, and never says "0 fewer" or gives a negative number.
- What if says that nothing would help only when none of the changes that it looks at is worth trying. It adds that only pieces of the same kind were tried.
- When changes to both parts are being tried, each part's list shows what its changes alone would do to the two figures of the saved plan, in the example too. Apply is held to those. The figures at the top, the charts and the ideas go by everything that's being tried.
- Apply and Accept are refused if either figure, before the change or after it, is no longer what the screen showed at the press, whoever's edit moved it. The person is asked to look again, the suggestion still waits or the changes are still being tried, and the next press goes through. Any other reason to refuse is given first.
- A suggestion's card leaves out how many can't be made if it wouldn't change that. Accept is still held to that number, which What if has at the top.
- A change that's being tried drops out for good once the saved plan has overtaken it, whichever screen is showing and whoever made the edit. The others last.
- A reload drops what's being tried. A suggestion is the way to keep it.
- Preview tries a suggestion by itself. It asks first if that would drop a change that no waiting suggestion has.
- A suggestion is accepted whole or not at all. It can be accepted whenever all that it would change is as it found it, even if that changed and changed back. Each person may have 10 waiting, and changes that are already waiting, in any order, can't be suggested again.
- While the saved plan has all that a suggestion asks for, however it got there, its card says "Already in the plan" and offers Clear in place of Preview, Accept and Decline. It isn't counted in the badge, or in Evening's "Answer 1 suggestion". Its author may still take it back.
- A suggestion about a course or a party that has been removed isn't in the plan, even if another is added with the same name.
- Clearing changes none of the plan, and its event reads "Cleared mads's suggestion, which was already in the plan: …". Whether the event is that or "Declined" goes by the saved plan when the press arrives, and not by the button.
- An account has one role, and so at most one part. A chef who is also the admin needs two accounts.
- An invitation that can't be mailed shows only in the server's log.
- The last admin to choose someone's role, or to disable or enable them, decides, even from a screen that's behind.
- A plan has at most 40 pieces, 30 courses and 80 parties, so that the page can work its figures out as people try things. On the largest, with 60 minutes allowed, a nudge in What if takes at most twice as long as it did before there were allowances.
