# Enough Bowls for Service

A chef, a dining room manager and a ceramicist plan one tasting menu together, and see how many of each handmade piece its busiest minute will need.

- **Evening** charts the pieces in use, minute by minute. Each piece has a screen that shows which tables hold it at its peak, and which parties would have to be late for that.
- **Menu, Tables and Pieces** are the three parts. Everyone sees them all, and each person edits their own. On Tables the manager also says how late a party may sit down, and every number needed allows for that.
- **What if** shows how reusing a bowl, staggering a table, washing faster or allowing for lateness changes the commission, and finds the changes that would help most: first those that leave fewer that can't be made, and then those that lower the commission. You apply those that are yours, and suggest the rest. A suggestion that has got into the plan some other way is cleared, and not declined. Apply and Accept only go through on the figures that your screen showed.
- **Commission** has what there is to make, and how much lateness each piece can afford. The ceramicist agrees to quantities and records deliveries there, with any extras from a good firing.

A change that you're trying drops out when the saved plan overtakes it, on whichever screen you are. But if your tab never learns of an edit, the change may stay. That happens when someone makes an edit and undoes it while the tab is offline or hidden, or undoes it before the tab has heard.

Names of pieces and of tables are compared without regard to case, or to spaces at either end. Two that differ by a doubled inner space or an invisible character count as different, even though they look alike.

A piece's commission is how many more are needed than exist, or how many are agreed and undelivered if that's more. It includes any that can't be made, which are shown apart.

A plan has at most 40 pieces, 30 courses and 80 parties, so that the page can work its figures out as people try things.

NOTES.md has the rules, and what was decided where SPEC.md is silent.

## Starting it
It's written in Stet. Its tests and `stet run --watch` need Node 22.15 or later.

    ADMIN_EMAIL=you@example.com ADMIN_PASSWORD=… stet run --watch    # http://127.0.0.1:8081
    stet prove && stet test --scripts

Sign in as that admin, and invite the three of them at /people. Each gets a link by mail, which `stet run` prints if it has no mail settings. An admin edits none of the plan, but gives out the roles, and can demote or disable another admin. A made-up restaurant at /example needs no account and no settings.

## What's proved, and what's only tested
The proofs are about calls that don't panic, as one would if a number overflowed. They take Stet's word for its store, and for who is signed in. They cover what's saved and what's worked out. That a screen shows those figures, or sends the ones that it shows, is only tested.

**Proved for every call that saves anything, even one that's added later, and checked again at each save:**
- Only the chef changes the menu, only the manager the tables, the washing time and the allowances, and only the ceramicist the pieces and the agreements.
- No agreement is ever removed, or has its quantity changed. A piece's agreed number is the sum of what's left to deliver in its agreements.
- An agreement starts with nothing delivered. What's been delivered never falls, and an agreement that's complete or withdrawn never changes again.
- A delivery adds all that arrived, extras too, to how many exist. It takes as many from how many can be made, but never brings that below what's still agreed of the piece. The ceramicist may still recount a piece afterward.
- No course is served on a piece that has been removed.
- Agreements, suggestions and history are made in the caller's own name. Suggestions and history are never edited.
- A call that removes a suggestion writes no event that begins "Declined" if the saved plan had all that the suggestion asks for.
- Every change to the plan adds an event to the history, with the commission as that change left it. That figure is proved, but isn't checked again.

When a new release opens data that an earlier one saved, it only checks two of those: that the agreed numbers add up, and that each course's piece exists.

**Proved for each of today's calls that edit the plan or a suggestion:**
- It's accepted if it's valid and comes from the right person, and refused otherwise. Among those refused are adding to a plan that's full, giving a piece a name that's taken, and agreeing to, delivering, removing or moving something that's no longer as the person saw it.
- Whether a delivery or a withdrawal is accepted doesn't depend on the time, so long as the person is still signed in.
- Saving a form is refused if Stet finds that someone else has changed the same thing, and an agreement is refused if its date is found to have passed in Denmark. Finding either is only tested.
- It saves what was asked for, and changes nothing else of the plan.
- A delivery raises how many exist by exactly the number that was sent, and its extras are just those beyond what was left. It changes no agreement but its own, and no quantity that was agreed. It always lowers how many can be made, though perhaps by fewer than arrived.
- Applying changes, or accepting a suggestion, does to the saved plan just what trying them does. Making, declining, clearing or taking back a suggestion changes none of it.
- Declining or clearing writes one event. It begins "Cleared" if all that the suggestion asks for is in the saved plan, and "Declined" if not. The list of suggestions says which are in the plan by the same rule.
- Apply and Accept send four numbers: the commission and how many can't be made, before the change and after it. If nothing else is wrong, they go through just when all four are true, and the saved plan then has the two that were promised.
- The plan that's read back has each saved piece, course and party once and nothing else, with the courses and the parties in order.

**Proved for any plan that's saved or being tried.** The files in share/ that end in `_spec` say what the words mean.
- The number needed of a piece is exactly the most that are busy in any one minute, from plating until washed, on any evening when every party is within its allowance. With that many, no such evening runs out, and with one fewer, one does.
- The late parties for a piece's screen are within their allowances, and make the number needed busy at the minute that's given. No allowed evening does so earlier, or at that minute with any party less late. On that evening, each busy piece is counted with the right party and course.
- Raising an allowance never lowers a number needed, and with all of them at 0 it's the most that are busy on time. The on-time number that goes beside it is exact, and is given just when it's lower. On Evening, that number is only tested.
- A piece's margin is the most minutes, up to 60, that every party could be allowed before those that exist and those agreed ran out. It has no margin just when they'd run out even on time.
- The most that could be busy in each minute, which the outlines and What if's charts are drawn from, is exact.
- A piece's commission is its shortfall, or what's agreed if that's more. The totals for the commission, what's agreed and what can't be made are the sums over all pieces, and what's still to agree is the rest.
- Once a piece's whole commission has been delivered, it wouldn't run out on any allowed evening. If "Can't be made" is 0, the ceramicist can make all of it, going by the number that's saved for how many can be made. After extras, that number may be more than the ceramicist meant, since it stops at what's still agreed.
- Each course is either counted in those figures, or is in the list of courses that have no piece. That the list is in the menu's order is only tested.
- Trying a change alters just its course's piece, its table's time, the washing time or the usual allowance, on top of whatever is being tried already.
- Each idea is one of the changes that NOTES.md says are looked at, is worth trying, and has exactly the figures that trying it gives. None leaves more that can't be made in total, though it may leave more of one piece.
- If one of those changes would leave fewer that can't be made, an idea does at least as well. A change that's worth trying is only left out if an idea for the same course or party is as good, or if two ideas for the same person are.
- A party is marked just when it sits down while another of that name is at the table, going by the booked times. So an overlap isn't marked if only lateness would cause it, or if the two names only look alike.
- Each layer of a stacked chart is drawn from its own count plus those below it, and a piece that's busy is at just one stage: being plated, at the table or being washed.

**Checked by the compiler:** the page only applies changes from its Apply button, and only accepts a suggestion from Accept.

**Checked at each save, and not proved for every call:** the ceramicist is never down for more than they can make, only an agreement that's all delivered has extras, and only an admin sets someone else's name.

**Only tested:**
- Everything that the page draws and sends, including how many extras the form for delivering warns of, which figures it hands to the proved functions, each part's own figures in What if, and the charts' shapes.
- That each link has an address, that a keyboard reaches each tooltip, and that each screen fits a phone. When a change that's being tried is kept, and when it's dropped, on each screen.
- That the mark for a double booking is seen, and that names and times in tables are whole, at twenty widths from 390 to 1,920 and with the styles for paper, in Chromium.
- That the page's own check lets a delivery or a withdrawal through once the agreement is overdue. What a suggestion's card offers, and which suggestions the badge counts.
- All other wording, of ideas, refusals and the history. The commission that an event says there was before it, the list of agreements with their dates, and which of two equally good ideas comes first.
- That an allowance outside 0 to 60 is refused, which Stet does from its type.
- Accounts, lost replies, crashes, and people who save at the same time.
- That only people who are signed in see the plan, and that only admins can tell someone's email address. Everyone who is invited may see the whole plan.

**Only measured by hand,** with `stet profile`: how long a nudge in What if takes on the largest plan, and so that it keeps to the limit in NOTES.md.

## The code
- share/ has the plan's types and all its arithmetic, which both the server and the page use. Start at model.stet, demand.stet, lateness.stet and commission.stet. The lemmas are in share/proofs/ and src/proofs/, and proofs/found/ has the proofs that took a long search.
- src/ is the server. state.stet has the rules, access.stet says who may do what, and team.tests has the small plan that most tests use.
- site/ is the page, which starts in site/src/app.stet.

The page uses Stet's look, data tables, sortable list, dialogs, menus, tabs, toasts and tooltips. The charts are drawn by hand, since Stet has no part for them. It leaves out the combobox, since a plain select suits a few dozen pieces, and zoomable, since a chart is read by choosing a minute. The rows of controls in What if are lists and not data tables, since they have to keep their order while they're changed. So are the margins, which are one figure for each piece and would make Commission's table too wide for paper.

## Putting it online
For a hosting service, run `stet release --verify --target x86_64-linux-gnu` and then `stet deploy docker`, which adds a Dockerfile and out/backup. Ship everything in out/, and give it these settings. `stet doc DEPLOY BACKUPS` has the rest.
- HOST=0.0.0.0 serves other machines, and PORT is 8080 by default. HOSTS lists the names that people call it by, separated by commas, such as notes.example.com or a router's nas.lan or nas.fritz.box. The server refuses any other, apart from an address or a local name such as localhost.
- STET_BEHIND_PROXY=https says that a proxy in front of it handles TLS. With no proxy, as on a local network, set it to `none`. Passwords and cookies then travel unencrypted.
- DATA is the folder that it saves in, which has to be on a disk that lasts. After the first start, set DATA_THERE=1, so that it won't start empty if that disk is missing. Back it up with `out/backup --from FOLDER --to NEW_FOLDER`, and never with cp.
- ADMIN_EMAIL and ADMIN_PASSWORD add an admin. Use an address that's yours, since its mail can reset the password. If no admin can sign in, a new address adds another.
- SMTP is the mail relay's HOST:PORT, and SMTP_LOGIN is user:password@HOST if it needs a login. MAIL_FROM is the sender's address, and SITE_URL is where a mail's links lead.
