# Enough Bowls for Service

A chef, a dining room manager and a ceramicist plan one tasting menu together, and see how many of each handmade piece its busiest minute will need.

- **Evening** charts the pieces in use, minute by minute. Each piece has a screen that shows which tables hold it at its peak.
- **Menu, Tables and Pieces** are the three parts. Everyone sees them all, and each person edits their own.
- **What if** shows how reusing a bowl, staggering a table or washing faster changes the commission, and finds the changes that would help most: first those that leave fewer that can't be made, and then those that lower the commission. You apply those that are yours, and suggest the rest.
- **Commission** has what there is to make. The ceramicist agrees to quantities and records deliveries there.

NOTES.md has the rules, and what was decided where SPEC.md is silent.

## Starting it
It's written in Stet. Its tests and `stet run --watch` need Node 22.15 or later.

    ADMIN_EMAIL=you@example.com ADMIN_PASSWORD=… stet run --watch    # http://127.0.0.1:8081
    stet prove && stet test --scripts

Sign in as that admin, and invite the three of them at /people. Each gets a link by mail, which `stet run` prints if it has no mail settings. An admin edits none of the plan, but gives out the roles, and can demote or disable another admin. A made-up restaurant at /example needs no account and no settings.

## What's proved, and what's only tested
Proved for every mutation, and checked again at each save:
- Only the chef changes the menu, only the manager the tables and the washing time, and only the ceramicist the pieces and the agreements.
- No agreement is ever removed, or has its quantity changed. A piece's agreed number is the sum of what's outstanding in its agreements.
- No course is served on a piece that has been removed.
- Agreements, suggestions and history are made in the caller's own name. Suggestions and history are never edited.

Proved for any plan, unless a number overflows:
- The number needed of a piece is exactly the most that are busy in any one minute, from plating until washed. share/demand_spec.stet says what "busy" means.
- A piece's commission, with those that exist, covers every minute. It's never below what's agreed, and never above both that and the shortfall.
- Trying a change leaves the pieces and their agreed numbers as they were.
- Of the changes that are weighed for a course or a table, the one that's picked leaves no more that can't be made, and lowers either that or the commission. If any of them would leave fewer that can't be made, one that leaves the fewest is picked. This goes by the figures that weighing gives, which are only tested.

Checked at each save: the ceramicist is never down for more than they can make.

Only tested: reading the plan from the store, the totals over all pieces, what a delivery adds to the shelf, the rest of the ideas (which changes are weighed, picking the smallest commission, which ideas are shown, and their words), everything that the page draws, the refusals of a screen that's out of date, lost replies and crashes, and that only people who are signed in see the plan and only admins see email addresses. No table is private, since everyone who is invited may see every row.

## The code
- share/ has the plan's types and all its arithmetic, which both the server and the page use. Start at model.stet, demand.stet and commission.stet.
- src/ is the server. state.stet has the rules, access.stet says who may do what, and team.tests has the small plan that most tests use.
- site/ is the page, which starts in site/src/app.stet.

The page uses Stet's look, data tables, sortable list, dialogs, menus, tabs, toasts and tooltips. The charts are drawn by hand, since Stet has no part for them. It leaves out the combobox, since a plain select suits a few dozen pieces, and zoomable, since a chart is read by choosing a minute. The rows of controls in What if are lists and not data tables, since they have to keep their order while they're changed.

## Putting it online
For a hosting service, run `stet release --verify --target x86_64-linux-gnu` and then `stet deploy docker`, which adds a Dockerfile and out/backup. Ship everything in out/, and give it these settings. `stet doc DEPLOY BACKUPS` has the rest.
- HOST=0.0.0.0 serves other machines, and PORT is 8080 by default. HOSTS lists the names that people call it by, separated by commas, such as notes.example.com or a router's nas.lan or nas.fritz.box. The server refuses any other, apart from an address or a local name such as localhost.
- STET_BEHIND_PROXY=https says that a proxy in front of it handles TLS. With no proxy, as on a local network, set it to `none`. Passwords and cookies then travel unencrypted.
- DATA is the folder that it saves in, which has to be on a disk that lasts. After the first start, set DATA_THERE=1, so that it won't start empty if that disk is missing. Back it up with `out/backup --from FOLDER --to NEW_FOLDER`, and never with cp.
- ADMIN_EMAIL and ADMIN_PASSWORD add an admin. Use an address that's yours, since its mail can reset the password. If no admin can sign in, a new address adds another.
- SMTP is the mail relay's HOST:PORT, and SMTP_LOGIN is user:password@HOST if it needs a login. MAIL_FROM is the sender's address, and SITE_URL is where a mail's links lead.
