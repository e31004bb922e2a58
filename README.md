# Enough Bowls for Service

A chef, a dining room manager and a ceramicist plan one tasting menu together, and see how many of each handmade piece its busiest minute will need.

- **Evening** charts the pieces in use, minute by minute. Each piece has a screen that shows which tables hold it at its peak, and which parties would have to be late for that.
- **Menu, Tables and Pieces** are the three parts. Everyone sees them all, and each person edits their own. On Tables the manager also says how late a party may sit down, and every number needed allows for that.
- **What if** shows how reusing a bowl, staggering a table, washing faster or allowing for lateness changes the commission, and finds the changes that would help most: first those that leave fewer that can't be made, and then those that lower the commission. You apply those that are yours, and suggest the rest. Apply and Accept only go through on the figures that your screen showed.
- **Commission** has what there is to make, and how much lateness each piece can afford. The ceramicist agrees to quantities and records deliveries there, with any extras from a good firing.

Names of pieces and of tables are compared without regard to case, or to spaces at either end. Two that differ by a doubled inner space or an invisible character count as different, even though they look alike.

NOTES.md has the rules, and what was decided where SPEC.md is silent.

## Starting it
It's written in Stet. Its tests and `stet run --watch` need Node 22.15 or later.

    ADMIN_EMAIL=you@example.com ADMIN_PASSWORD=… stet run --watch    # http://127.0.0.1:8081
    stet prove && stet test --scripts

Sign in as that admin, and invite the three of them at /people. Each gets a link by mail, which `stet run` prints if it has no mail settings. An admin edits none of the plan, but gives out the roles, and can demote or disable another admin. A made-up restaurant at /example needs no account and no settings.

## What's proved, and what's only tested
The proofs are about calls that don't panic, as one would if a number overflowed. They take Stet's word for its store, and for who is signed in.

**Proved for every mutation, even one that's added later, and checked again at each save:**
- Only the chef changes the menu, only the manager the tables, the washing time and the allowances, and only the ceramicist the pieces and the agreements.
- No agreement is ever removed, or has its quantity changed. A piece's agreed number is the sum of what's outstanding in its agreements.
- An agreement starts with nothing delivered. What's been delivered never falls, and an agreement that's complete or withdrawn never changes again.
- A delivery adds all that arrived, extras too, to how many exist. It takes as many from how many can be made, which stops at what's still agreed of that piece. The ceramicist may still recount a piece afterward.
- No course is served on a piece that has been removed.
- Agreements, suggestions and history are made in the caller's own name. Suggestions and history are never edited.
- Every change to the plan adds an event to the history. That the event has the commission as that change left it is proved too, but isn't checked at each save.

Those are about changes. Of rows that another release saved, a new one only checks the agreed numbers and that each course's piece exists.

**Proved for each of today's calls that edit the plan or a suggestion:**
- It's accepted if it's valid and comes from the right person, and refused otherwise. That covers the limits on a plan's size, a piece's name that's taken, agreeing to, delivering or removing something that has changed since it was seen, and moving a course in a menu that has. A form's save is proved to pass Stet's own test that nothing has changed, which is only tested here. So is working out whether a date has passed in Denmark.
- It saves what was asked for, and changes nothing else of the plan.
- A delivery raises how many exist by exactly the number that was sent, and its extras are just those beyond what was left. It changes no agreement but its own, and no quantity that was agreed. It leaves the ceramicist able to make all that's still agreed, and always lowers how many can be made.
- Applying changes, or accepting a suggestion, does to the saved plan just what trying them does. Making, declining or taking back a suggestion changes none of it.
- Apply and Accept come with the commission and how many can't be made, both before the change and after it. One that's otherwise valid is accepted just when all four numbers are true, and the saved plan then has the two that were promised. That the page sends the numbers that it shows is only tested.
- The plan that's read back has each saved piece, course and party once and nothing else, with the courses and the parties in order.

**Proved for any plan.** The files in share/ that end in `_spec` say what the words mean. The lines about changes and ideas are for a plan whose ids are distinct, as a saved or a tried one's are proved to be.
- The number needed of a piece is exactly the most that are busy in any one minute, from plating until washed, on any evening when every party is within its allowance. With that many, no such evening runs out, and with one fewer, one does.
- The late parties that are worked out for a piece's screen are within their allowances, and make that many busy at the minute that's given. No allowed evening does so earlier, or at that minute with any party less late. The pieces that are worked out for that evening are with the right parties and courses, and add up to what's busy.
- Raising an allowance never lowers a number needed, and with all of them at 0 it's the most that are busy on time. The on-time number that Commission, the form for agreeing and a piece's screen put beside it is exact, and is there just when it's lower. Evening's is only tested.
- A piece's margin is the largest allowance up to 60, for every party alike, that those which exist and those agreed would cover. It has none just when they fall short on time.
- The most that could be busy in each minute, which the outlines and What if's charts are drawn from, is exact.
- A piece's commission is its shortfall, or what's agreed if that's more. The totals for the commission, what's agreed and what can't be made are the sums over all pieces, and what's still to agree is the rest. If the total says that all can be made, no piece would run out on an evening that's allowed.
- Each course is either served on one of the pieces that those totals cover, or is in the list of courses that have no piece. Showing that list, in the menu's order, is only tested.
- Trying a change alters just its course's piece, its table's time, the washing time or the usual allowance, on top of whatever is being tried already.
- Each idea is one of the changes that NOTES.md says are looked at, is worth trying, and has exactly the figures that trying it gives. None leaves more that can't be made, counting all pieces together.
- If a change that's looked at would leave fewer that can't be made, an idea leaves at least as few. A change that's worth trying is only left out for one as good of its own course or party, or for two as good in its part.
- A party is marked just when it sits down while another of that name is at the table, going by the booked times, so no overlap goes unmarked. Names are compared by Stet's own rule, which ignores case and the spaces at either end.
- Each layer of a stacked chart is the sum of the loads up to it, and a piece that's busy is at just one stage: being plated, at the table or being washed.

**Checked by the compiler:** the page only applies changes from its Apply button, and only accepts a suggestion from Accept.

**Checked at each save, and not proved for every mutation:** the ceramicist is never down for more than they can make, only an agreement that's all delivered has extras, and only an admin sets someone else's name.

**Only tested:**
- Everything that the page draws and sends, including how many extras the form for delivering warns of, which figures it hands to the proved functions, each part's own figures in What if, and the charts' shapes.
- That each link has an address, that a keyboard reaches each tooltip, and that each screen fits a phone. When a change that's being tried is kept, and when it's dropped.
- All wording, of ideas, refusals and the history. The commission that an event says there was before it, the list of agreements with their dates, and which of two equally good ideas comes first.
- That an allowance outside 0 to 60 is refused, which Stet does from its type.
- Accounts, lost replies, crashes, and people who save at the same time.
- That only people who are signed in see the plan, and that only admins can tell someone's email address. No table is private, since everyone who is invited may see every row.

**Only measured by hand,** with `stet profile`: how long a nudge in What if takes on the largest plan, and so that it keeps to the limit in NOTES.md.

## The code
- share/ has the plan's types and all its arithmetic, which both the server and the page use. Start at model.stet, demand.stet, lateness.stet and commission.stet. The lemmas are in share/proofs/ and src/proofs/, and proofs/found/ has the proofs that took a long search.
- src/ is the server. state.stet has the rules, access.stet says who may do what, and team.tests has the small plan that most tests use.
- site/ is the page, which starts in site/src/app.stet.

The page uses Stet's look, data tables, sortable list, dialogs, menus, tabs, toasts and tooltips. The charts are drawn by hand, since Stet has no part for them. It leaves out the combobox, since a plain select suits a few dozen pieces, and zoomable, since a chart is read by choosing a minute. The rows of controls in What if are lists and not data tables, since they have to keep their order while they're changed. So are the margins, which are one figure for each piece and would make Commission's table too wide for paper.

## Putting it online
For a hosting service, run `stet release --verify --target x86_64-linux-gnu` and then `stet deploy docker`, which adds a Dockerfile and out/backup. Ship everything in out/, and give it these settings. `stet doc DEPLOY BACKUPS` has the rest.
- HOST=0.0.0.0 serves other machines, and PORT is 8080 by default. HOSTS lists the names that people call it by, separated by commas, such as notes.example.com or a router's nas.lan or nas.fritz.box. The server refuses any other, apart from an address or a local name such as localhost.
- STET_BEHIND_PROXY=https says that a proxy in front of it handles TLS. With no proxy, as on a local network, set it to `none`. Passwords and cookies then travel unencrypted.
- DATA is the folder that it saves in, which has to be on a disk that lasts. After the first start, set DATA_THERE=1, so that it won't start empty if that disk is missing. Back it up with `out/backup --from FOLDER --to NEW_FOLDER`, and never with cp.
- ADMIN_EMAIL and ADMIN_PASSWORD add an admin. Use an address that's yours, since its mail can reset the password. If no admin can sign in, a new address adds another.
- SMTP is the mail relay's HOST:PORT, and SMTP_LOGIN is user:password@HOST if it needs a login. MAIL_FROM is the sender's address, and SITE_URL is where a mail's links lead.
