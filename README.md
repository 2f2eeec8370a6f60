# Whose Move Is It

A task list for work that bounces between people. Every task has one holder, who passes it on with a note of what they need. Each day belongs to whoever held the task at its end, so a late finish can be split by who held it.

- **My moves** has what you hold, and what you're waiting to get back. You're mailed when a task reaches you.
- **A task's screen** draws the strip of its holders, sets their days against their allowances, and lists every pass and change of plan.
- **All tasks** searches everything that you've been on, and **Days** adds up each colleague's days.

[SPEC.md](SPEC.md) is the brief, and [NOTES.md](NOTES.md) has the rules and the open questions.

## Starting it
    stet run --watch    # needs Node 22.15 or later

Open http://127.0.0.1:8081 and create an account, with the code that the server prints in place of mailing it. Create a second in a private window to have someone to pass to.

## What's proved, and what's only tested
    stet prove --thorough && stet test --thorough --scripts

**Proved of every mutation** (src/state.stet and src/task_rules.stet):
- Only a task's holder or its lead can pass it.
- Only the lead changes its plan, closes it, reopens it or hands it over. A participant can take over only from a lead who is recorded as having left.
- A pass is saved under its maker's name and today's date, except that a reopened task is the lead's from the day that it was closed.
- No pass is edited or erased, no task is deleted, and no change gives a counted day to someone else.

**Proved of passing** (src/moves.stet and src/access.stet):
- A pass is refused unless it names the task's latest revision, and every change makes a new revision. That the page sends the revision that it showed is only tested.
- The holder and the lead of an open task always have permission to pass it.

**Proved of the count** (src/days.stet):
- Each person's days are just those at whose end they held the task, and everyone's add up to its age.
- Their late days are those from the due date on, and everyone's add up to how late it is.
- Someone is over by as much as their days, across all their turns, exceed their allowance.
- Someone who never held a task is charged nothing.

**Checked whenever a task is made or changed,** by its type (src/model.stet): it has one holder, its holders and its lead are participants, and each pass says what's needed.

**Only tested:**
- Which day it is in a task's time zone. The proofs take that, and the server's clock, on trust.
- That an outsider can't tell that a task exists. It's proved that the one function by which a query can read a task gives it only to a participant.
- The strip, the board, the history, the search, the totals, mail, accounts, and all that the page shows.
- Two people acting at once, lost replies, crashes and restarts.

## Reading the code
Start with src/model.stet for what a task is, src/days.stet for the count, and src/access.stet for who may do what. Most other files in src/ export what one of the screens in site/src/ calls.

The page uses Stet's look, data table, dialog, toasts, menus, tooltips, combobox, avatars and icons. It leaves out MultiSelect, since each person who's picked needs a row for their allowance, and tabs, since what you hold and what you're waiting for belong side by side. It has too few commands to need shortcuts. There's no part for charts, so the strip is drawn by hand.

## Putting it online
Anyone who can reach the server can join, so on a public address set `anyone_may_join` to false in share/joining.stet. Staff can invite members and disable them. Admins also give roles, and can demote or disable each other.

For a hosting service, run `stet release --verify --target x86_64-linux-gnu` and then `stet deploy docker`, which adds a Dockerfile and out/backup. Ship everything in out/, and give it these settings. `stet doc DEPLOY BACKUPS` has the rest.
- HOST=0.0.0.0 serves other machines, and PORT is 8080 by default. HOSTS lists the names that people call it by, separated by commas, such as notes.example.com or a router's nas.lan or nas.fritz.box. The server refuses any other, apart from an address or a local name such as localhost.
- STET_BEHIND_PROXY=https says that a proxy in front of it handles TLS. With no proxy, as on a local network, set it to `none`. Passwords and cookies then travel unencrypted.
- DATA is the folder that it saves in, which has to be on a disk that lasts. After the first start, set DATA_THERE=1, so that it won't start empty if that disk is missing. Back it up with `out/backup --from FOLDER --to NEW_FOLDER`, and never with cp.
- ADMIN_EMAIL and ADMIN_PASSWORD add an admin. Use an address that's yours, since its mail can reset the password. If no admin can sign in, a new address adds another.
- SMTP is the mail relay's HOST:PORT, and SMTP_LOGIN is user:password@HOST if it needs a login. MAIL_FROM is the sender's address, and SITE_URL is where a mail's links lead.
