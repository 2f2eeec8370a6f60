# Whose Move Is It

A task list for work that bounces between people. Every task has one holder, who passes it on with a note of what they need. Each day belongs to whoever held the task at its end, so a late finish can be split by who held it.

- **My moves** has what you hold, and what you're waiting to get back. You're mailed when a task reaches you.
- **A task's screen** draws the strip of its holders, sets their days against their allowances, and lists every pass and change of plan.
- **All tasks** searches everything that you've been on, and **Days** adds up each colleague's days.
- **Only working days use up an allowance.** Each task has a working week, and **Time off** has the office's holidays and who will be away when. A holder is told the date by which to pass a task.
- **Before someone goes away,** Time off lists what they still hold of the tasks that you're on, and marks what's due before they're back.
- **A lead can give more time.** The late days and days over that this forgives are shown as excused.

[SPEC.md](SPEC.md) is the brief, and [NOTES.md](NOTES.md) has the rules.

## Starting it
    stet run --watch    # needs Node 22.15 or later

Open http://127.0.0.1:8081 and create an account, with the code that the server prints in place of mailing it. Create a second in a private window to have someone to pass to.

## Limits
- **There's no quota of tasks.** A colleague can put another on any number of tasks, and nobody can leave one. About 8,000 long ones, which a script makes in seconds, stop that person's board from loading until they're closed one by one. Their other screens still open by their addresses.
- **Closed tasks slow Days and All tasks.** With 50,000 that each had twelve people and were called off the day that they began, Days took 0.6 s and All tasks 1 s. The most that's been tried is 196,000, started by four people, which took 2 s and 3.4 s.
- **A flood of time away that an earlier release saved stays.** Time off lists it until its owner is disabled. If its spells were removed, or began on the day that they were added, it can still slow the lists of those who share open tasks with its owner in many time zones, until those are passed on or closed.
- **Nobody approves time away,** even for today. So a holder can keep from going over by adding each day before it ends, though it shows among their days away.
- **A device whose time zone is a bare offset,** such as +05:30, can't start a task or use Time off.
- **The server's clock is believed.** If it's set back across midnight, the days since a task's latest pass are counted again, so a pass can still move them, and a new plan, a holiday or time away can judge them afresh. A pass or a reopening that's made while it's ten days fast charges the last holder ten days for good. A holiday or time away that's removed then still counts for those ten days.
- **A day off that only a wrong clock made a working day may not be excused.** Say that a lead cuts Bo to the days that he's used, the clock is set back across midnight, and one of his days off before the cut is undone. He's then a day over. If the cut is later undone too, that day isn't shown as excused, since it wasn't over as it first ended.
- **Names can still look alike,** so "Ann" with a Cyrillic A can pose as Ann where people are picked.
- **A name can't have a joiner** (U+200C or U+200D), though Persian and some Indic names are spelled with one. It's refused as an invisible character, so write the name with a space in its place, or with nothing there. Anyone who already has such a name keeps it.
- **Someone can be called "you",** and everyone then reads "Led by you" on their tasks.
- **A title or a need can be made of characters that don't show.**
- **On a phone that's 360 px wide,** All tasks cuts off the holder's portrait at the end of a late task's strip.

## What's proved, and what's only tested
    stet prove --thorough && stet test --thorough --scripts

A day is *counted* once it has ended, unless the task had been closed by then. Reopening a task counts the days for which it was closed.

**Proved of every change that's saved,** even by code that's added later (src/state.stet and src/task_rules.stet):
- Only someone who is on a task can change it, and only its holder or its lead can pass it.
- Only the lead changes its plan, closes it, reopens it or hands it over, and a closed task's lead never changes.
- A participant can take over only from a lead who is recorded as having left. That this means a disabled account is only tested.
- A pass is saved under its maker's name and today's date, except that a reopened task is the lead's from the day that it was closed.
- No pass is edited or erased, and no task is deleted.
- No change gives a counted day to someone else. For the days before a task's latest pass, that holds even if the clock is set back.
- No change makes a counted day late or over that wasn't already.
- No change alters whether a counted day was a day off, or a day away. That too holds for the days before the latest pass, even if the clock is set back.
- Nor can a holiday or time away be added to or removed from a day that ended while the task was closed (src/days_off.stet).
- Nobody can add, change or remove someone else's time away.
- Nobody can add more than 300 spells of time away in 365 days by the server's clock, counting those that they've removed.
- Every change of title, notes, due date, working week, people, allowance or lead, and every closing, is recorded with its maker's name and its time. Nothing false is recorded, and no record is edited or erased.

**Proved of each action** (src/moves.stet, plans.stet, closing.stet, leading.stet and time_off.stet):
- A pass is accepted just when it's from the holder or the lead of an open task, on an up-to-date screen, to another participant who can sign in. It's then saved as it was asked for.
- Any change to a task outdates the screens that showed it, so a pass from one is refused. That the page says truly which version it showed is only tested.
- Starting, replanning, closing, reopening, handing over and taking over are each accepted just when the rules in NOTES.md allow it, and save the plan, the outcome or the lead that was asked for.
- A cut to an allowance is refused just when it's to less than the days that the person has used.
- None of those changes another task. A pass, a closing, a reopening and a new lead each add just one line to the history, and a new plan leaves the holder and the lead alone.
- Time away, or a holiday from staff, is accepted just when its dates are in order, and from today to 730 days ahead on the device, and for time away, its owner has added fewer than 300 in the last 365 days. It's then saved with those dates, though it's only tested that a holiday lasts just one day.
- Adding or removing one changes no task, so it adds nothing to a history and outdates no screen.

**Proved of the count** (src/days.stet, days_off.stet and former_plans.stet):
- Each person's days are just those at whose end they held the task, and everyone's add up to its age.
- Their late days are those from the due date on, and everyone's add up to how late it is.
- A day is off just when, as it ended, it was outside the task's working week, a holiday, or in its holder's time away. Two parts of that are only tested: finding a date's day of the week, and that the time away is the holder's and not someone else's.
- A day off uses no allowance and is never over. Someone is over by as much as their other days, across all their turns, exceed their allowance.
- Whether a day was late or over as it ended goes by the plan that was in force then, and no later change alters that.
- Each person's excused days are just those of theirs that were late or over as they ended, and aren't now. That they still show if the clock is set back and a day ends again is only tested.
- Someone who never held a task is charged nothing.

**Proved of what the page is sent** (src/summaries.stet, strip.stet, history.stet, board.stet, totals.stet, time_off.stet and desks.stet):
- On a task's screen and on the board, its holder, lead, dates, age, lateness and each person's figures are the saved and counted ones. Its row on All tasks is only tested.
- Its strip has every counted day once, in order and under its holder. Each is marked as off or as over just when it is.
- The date to pass by is the first day from today on that would be over. There's none if the holder is already over or the task is closed.
- Its history has every pass in order, with the holder and the days of its turn, and those add up to its age. It has every recorded change too. The wording, where a change comes among the passes, and that it has no other lines are only tested.
- The board has each of your open tasks once and no others: as yours if you hold it, as awaited if you lead it or have started, passed or held it, and otherwise as not having reached you. The earliest due date is first.
- Days has one row for each person, and each figure in it is the sum of theirs on the open and recently closed tasks that you share. The order, and that "recently" means 90 days, are only tested.
- Time off has nobody who is recorded as having left, and has each spell of everyone else's that isn't over or removed. That having left means a disabled account is only tested, and so are the dates shown.
- Time off lists what someone holds just when they haven't left, are away or will be within 7 days, and hold an open task that you're on. They get one list, under their earliest spell of time away.
- Each task in such a list is open, held by that person and one that you're on, and none is listed twice. Its title and due date are the saved ones, and it's marked just when it's due by that spell's last day. Spells that touch or overlap count as one.
- The list's number is how many such tasks there are, and is those shown plus the "more". Five are shown, or all if there are fewer. Which five, their order, the lead's name, and which spell has the list if two begin together are only tested.

**Proved of privacy** (src/access.stet and src/privacy.stet):
- You can read a task just when you're on it.
- The board and its count, a task's summary, history and plan, the search, the totals and Time off's lists of what's held all give you the same reply or refusal, whatever tasks there are that you aren't on.
- If you try to change a task that you aren't on, you're refused in the same words as if it didn't exist.
- The last two cover the calls that src/privacy.stet lists. It's only tested that the others give nothing away, that a new task's id doesn't, and that mail goes to nobody but the new holder. Nothing checks how long a reply takes.

**Where the proofs stop:**
- They take the server's clock, the day in a time zone, who is signed in, and Stet's store on trust. The limits above say what a wrong clock does.
- They're about calls that don't panic, and a call can still fail on a full disk or at a request's limit on memory or time, as a board of many thousands of tasks does. Only a pass is proved not to panic, with the exceptions that src/moves.stet lists.
- They end at the server's reply, and don't cover changes that an earlier release saved.

**Checked at run time,** on every change:
- A task has one holder, its holders and its lead are participants, each pass says what's needed, and its week has a day (its type, in src/model.stet).
- Only staff can set someone else's name, change the holidays or say who has left, and nobody can turn someone else's mail on or off (src/state.stet).
- Nobody is given someone else's name, or one that only differs from it in spaces, capitals or the width of its letters. That doesn't catch every name that looks the same.
- Nobody is given a name with a symbol or an invisible character, or with no letter or digit.

**Only tested:**
- Which day it is in a task's time zone.
- The excused days of tasks that an earlier release saved, including one with an allowance that was cut afterwards.
- Which holidays Time off lists, that it has no spell that's over or removed, who is marked as away and through when, and the count of working days in the plan's form.
- All that the page draws, the buttons that it's told to offer, people's names and colors, what a search finds, mail and accounts.
- That a pass goes only to the person whom its dialog opened with, or whom its maker then picked.
- Which names read the same, and which characters a name may have.
- That no list holds all of your tasks in memory at once, and that a long search can't keep the server busy. `stet build && slow/flood.py` tries 16,000 tasks.
- That Days answers within 5 seconds after 50,000 tasks are called off (`stet build && slow/called_off.py`).
- That each list answers within a second when someone holds 400 tasks in different time zones and has 300 spells (test/time_away.py). With 99,000 copies of a spell that an earlier release had saved, and their owner disabled, each took under 0.3 s, measured by hand.
- That the lists answer with 730 holidays and 1,000 spells to come (test/large.py). That they're about as quick as with none was measured by hand.
- That Time off answers for someone who holds 1,500 open tasks (test/large.py). Their list took 10 to 35 ms, measured by hand.
- Two people acting at once, in a few orders, and lost replies, crashes and restarts.
- That generated requests, which get every kind of change saved, never cause a panic.

## Reading the code
Start with src/model.stet for what a task is, src/days.stet for the count, src/days_off.stet for which days are off, and src/access.stet for who may do what. Most other files in src/ export what one of the screens in site/src/ calls.

The page uses Stet's look, data table, dialog, toasts, menus, tooltips, combobox, avatars and icons. It leaves out MultiSelect, since each person who's picked needs a row for their allowance, and tabs, since what you hold and what you're waiting for belong side by side. It has too few commands to need shortcuts. There's no part for charts, so the strip is drawn by hand. The holidays and the time away are plain lists, since they have nothing to sort or compare. So is what someone holds, which is five lines at most, in a fixed order.

## Putting it online
Anyone who can reach the server can join, so on a public address set `anyone_may_join` to false in share/joining.stet. Staff can invite members and disable them. Admins also give roles, and can demote or disable each other.

For a hosting service, run `stet release --verify --target x86_64-linux-gnu` and then `stet deploy docker`, which adds a Dockerfile and out/backup. Ship everything in out/, and give it these settings. `stet doc DEPLOY BACKUPS` has the rest.
- HOST=0.0.0.0 serves other machines, and PORT is 8080 by default. HOSTS lists the names that people call it by, separated by commas, such as notes.example.com or a router's nas.lan or nas.fritz.box. The server refuses any other, apart from an address or a local name such as localhost.
- STET_BEHIND_PROXY=https says that a proxy in front of it handles TLS. With no proxy, as on a local network, set it to `none`. Passwords and cookies then travel unencrypted.
- DATA is the folder that it saves in, which has to be on a disk that lasts. After the first start, set DATA_THERE=1, so that it won't start empty if that disk is missing. Back it up with `out/backup --from FOLDER --to NEW_FOLDER`, and never with cp.
- ADMIN_EMAIL and ADMIN_PASSWORD add an admin. Use an address that's yours, since its mail can reset the password. If no admin can sign in, a new address adds another.
- SMTP is the mail relay's HOST:PORT, and SMTP_LOGIN is user:password@HOST if it needs a login. MAIL_FROM is the sender's address, and SITE_URL is where a mail's links lead.
