# Enough Bowls for Service

This is a web app for a restaurant that serves a tasting menu on handmade bowls and plates. It tells them how many of each piece the evening will need, and so how many the ceramicist has to make.

The chef writes the menu, the dining room manager enters a typical evening's tables, and the ceramicist records the pieces. Everyone sees the whole plan, and each edits only their own part. A piece is busy from plating until it's washed, and the number needed is the most that can be busy at once, allowing for parties that are late.

A piece's **commission** is how many more are needed than exist, or how many are agreed and undelivered if that's more. It includes any that the studio can't make, which are shown apart. The app helps to lower it, by reusing a bowl, staggering a table or washing faster.

## A first plan
The app is written in Stet. Start it from this folder, with an address and a password for its first admin:

    ADMIN_EMAIL=admin@example.com ADMIN_PASSWORD=a-long-password-of-yours stet run

When it prints `ready 8080`, open http://127.0.0.1:8080. "See an example evening" shows a made-up restaurant, and needs no account. These steps make a plan of your own, which is saved in data/.

1. Sign in as that admin, and press "Invite the three of them". Invite a ceramicist, a chef and a dining room manager, each with a different address. With no mail settings, each invitation's link is printed in the terminal.
2. Open each link and choose a password. For each of the next three steps, sign in as the person who is named, signing out first if you need to.
3. As the ceramicist, go to **Pieces** and press "Add a piece". Name it Bowl, say that 4 exist and 10 more can be made, and save it.
4. As the chef, go to **Menu** and press "Add a course". Name the dish Broth, serve it on Bowl, and save it with the minutes that are filled in.
5. As the manager, go to **Tables**. Add Window at 18:00 with 4 guests, and Corner at 18:20 with 5.
6. Open **Commission**. It says that 9 bowls are needed and 4 exist, so the commission is 5. **Evening** shows why: at 18:21 Corner's five are being plated, and Window's four aren't clean until 18:32.
7. Open **What if**, and press Try beside "Move Corner from 18:20 to 18:35". The commission now reads "5 → 1", since Corner can have Window's bowls. Nothing is saved until you press "Apply to the plan".

Anyone can try a change, and if it's to someone else's part, they suggest it to that person. The ceramicist agrees to quantities and records deliveries on Commission. NOTES.md has the rules in full, and what was decided where SPEC.md is silent.

## Limits
- A plan has at most 40 pieces, 30 courses and 80 parties, so that the page can work its figures out as people try things.
- A change that you're trying drops out when the saved plan overtakes it, but it may stay if your tab never learns of the edit. That happens when someone makes an edit and undoes it while the tab is offline or hidden, or before the tab has heard.
- Names of pieces and of tables are compared without regard to case, or to spaces at either end. Two that differ by a doubled inner space or an invisible character count as different, even though they look alike.
- A double booking goes by the booked times, so it isn't marked if only lateness would cause it.
- An idea's figures are totals, so it may end a lack of one piece and begin a lack of another.
- After a delivery with extras, how many can be made may be more than the ceramicist meant, since it stops at what's still agreed.
- Everyone who is invited can read the whole plan. An admin edits none of it, but gives out the roles, and can demote or disable another admin.

## What's proved, and what's only tested
The proofs cover what the server saves and how the figures are worked out. They take Stet's word for its store and for who is signed in, and say nothing of a call that panics, as one would if a number overflowed.

**These are proved of the figures, for any plan that's saved or being tried.** The files in share/ that end in `_spec` say what the words mean.
- The number needed is exact. With that many, no evening runs out while every party is within its allowance, and with one fewer, some such evening does. The on-time number, the late parties behind a peak and how much lateness a piece can afford are exact too.
- The commission and how many can't be made follow from those numbers, and each course is either counted in them or listed as having no piece.
- Each idea in What if has exactly the figures that trying it gives, and none leaves more that can't be made in total. If one of the changes that it looks at would leave fewer, an idea does at least as well.

**These are proved of every call that saves anything,** even one that's added later.
- Each person changes only their own part, and no course is served on a piece that has been removed.
- An agreed quantity never changes, no delivery is undone, and all that are delivered are added to how many exist. The ceramicist may still recount a piece afterward.
- Every change to the plan adds an event to the history in the caller's name, with the commission as that change left it, and no event is ever edited. A call that removes a suggestion which is already in the plan writes no event that begins "Declined".

The server also checks those at each save, apart from the commission in the history. When a new release opens older data, it only checks that each course's piece exists and that the agreed numbers add up.

**These are proved of each of today's calls that edit the plan or a suggestion.**
- It goes through just when it's valid and comes from the right person. It then saves what was asked for, and nothing else of the plan.
- Agreeing, delivering or removing is refused if the thing is no longer as the person saw it. Apply and Accept are refused unless the figures that were sent with them are true, and the saved plan then has the ones that were promised.

**These are checked, and not proved for every call.** At each save, the server checks that the ceramicist isn't down for more than they can make, that only a complete agreement has extras, and that only an admin sets someone else's name. The compiler checks that the page only applies and accepts changes from those two buttons.

**These are only tested.**
- Tests check what the page shows and sends, including which figures it hands to the proved code, the on-time number on Evening, and when a tried change drops out. Its layout is tested in Chromium only.
- Tests check the rest of the wording, that a form is refused if someone else has changed the same thing, that an allowance is from 0 to 60, and when a date has passed in Denmark.
- Tests check accounts, that only people who are signed in see the plan, and that only admins see email addresses. They also cover lost replies, crashes and people who save at the same time.

How long a nudge in What if takes on the largest plan is only measured by hand, with `stet profile`.

## Working on it
AGENTS.md says how to change the code and where each subject's tests are. The tests and `stet run --watch`, which serves the app at http://127.0.0.1:8081 as you edit it, need Node 22.15 or later.

    stet prove && stet test --scripts

- share/ has the plan's types and all its arithmetic, which both the server and the page use. Start at model.stet, demand.stet, lateness.stet and commission.stet. The lemmas are in share/proofs/ and src/proofs/, and proofs/found/ has the proofs that took a long search.
- src/ is the server. state.stet has the rules, and access.stet says who may do what.
- site/ is the page, which starts in site/src/app.stet.

The page uses Stet's look, data tables, sortable list, dialogs, menus, tabs, toasts and tooltips. The charts are drawn by hand, since Stet has no part for them. It leaves out the combobox, since a plain select suits a few dozen pieces, and zoomable, since a chart is read by choosing a minute. The rows of controls in What if are lists and not data tables, since they have to keep their order while they're changed. So are the margins, which are one figure for each piece and would make Commission's table too wide for paper.

## Putting it online
For a hosting service, run `stet release --verify --target x86_64-linux-gnu` and then `stet deploy docker`, which adds a Dockerfile and out/backup. Ship everything in out/, and give it these settings. `stet doc DEPLOY BACKUPS` has the rest.
- HOST=0.0.0.0 serves other machines, and PORT is 8080 by default. HOSTS lists the names that people call it by, separated by commas, such as notes.example.com or a router's nas.lan or nas.fritz.box. The server refuses any other, apart from an address or a local name such as localhost.
- STET_BEHIND_PROXY=https says that a proxy in front of it handles TLS. With no proxy, as on a local network, set it to `none`. Passwords and cookies then travel unencrypted.
- DATA is the folder that it saves in, which has to be on a disk that lasts. After the first start, set DATA_THERE=1, so that it won't start empty if that disk is missing. Back it up with `out/backup --from FOLDER --to NEW_FOLDER`, and never with cp.
- ADMIN_EMAIL and ADMIN_PASSWORD add an admin. Use an address that's yours, since its mail can reset the password. If no admin can sign in, a new address adds another.
- SMTP is the mail relay's HOST:PORT, and SMTP_LOGIN is user:password@HOST if it needs a login. MAIL_FROM is the sender's address, and SITE_URL is where a mail's links lead.
