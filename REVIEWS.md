# Reviews

## January 8, 2027, second review, at 9812dbb
Two more bugs. I found none in accounts, mail or upgrades, and saw no wrong count of days. The code hasn't changed since the review below, so its bugs are still open.

**Tried,** where that review didn't look, on the built server with Chromium and a fake mail relay:
- Inviting a taken or a disabled address, joining while invited, and restarting with another ADMIN_EMAIL. Being disabled or demoted with a tab open, a session that ends during a pass, and someone else signing in at that browser.
- A relay that defers, refuses or hangs for one person's mail. An upgrade from a04970a with mail queued and old tabs open. A log that's cut short, two servers on one folder, and a release with `anyone_may_join` false.
- Double clicks, Back, Forward and Escape in the dialogs and forms, and a card that moves under its dialog. Other locales, odd time zones, and searches in several scripts.
- Twelve people on a task that was reopened, also at 360 px, and 36 people on Days. One task with 2,800 of the longest passes, one with 2,500 new plans, and a flood of closed tasks.
- I couldn't try a backup, since `stet deploy` needs a tool that this machine lacks.

### Bugs
**1. One member can break Days for their colleagues with closed tasks, and nobody can undo it.**
- *Input:* Ev starts a task called "x" with eleven colleagues on it, holds it herself, and calls it off. She does that 40,000 times, which takes a script 45 seconds and mails nobody. I went on to 50,000. The admin disables her, and the server is restarted.
- *Right answer:* Days opens, or someone has a way to make it open. README.md's limit says that a flood stops the board until its tasks are closed, and that "their other screens still open".
- *What it did:* `totals/by_person` failed with a 507 for all eleven, and Ann's Days showed only "Something went wrong." It had still answered at 35,000. The tasks are closed already, so Ann is offered no action on them, and her `take_over` got a 403. A closed task counts on Days for 90 days.

**2. Someone can pose as a colleague, by a name that only differs in its spacing.**
- *Input:* Ann has an account. On his account's page, Cy changes his name to "An", U+200A (a hair space), "n". Bo opens Pass on a task that all three are on.
- *Right answer:* The name is refused. NOTES.md says that nobody can take one "that only differs from another's in capitals, spacing or the width of its letters". Unlike the invisible characters in the review below, this one counts as a space.
- *What it did:* It accepted it. The dialog and the task's table both showed "Ann" and "Ann", 24.9 and 25.8 px wide in the dialog, with the same initial. The same rule also let in "AnnLee" beside "Ann Lee", "山田太郎" beside "山田 太郎", and "YILMAZ" beside "Yılmaz", which is that Turkish name in capitals.

### For the owner to decide
- **A device whose time zone is a bare offset, such as +05:30, can't start a task or use Time off.** It's told "Your device's time zone isn't one that we know", and there's nowhere to pick another.
- **A title or a need can be invisible.** The form accepts a lone soft hyphen (U+00AD) for both, though a title of U+200B is refused. The task's link on the board is then 0 px wide, but All tasks still has one to click.
- **On a phone that's 360 px wide,** All tasks cuts the holder's portrait in half at the end of a late task's strip.

## January 8, 2027, at 1e24942
Two bugs. I found none in who may see or pass a task, in the count of days, or in what Time off lists as held.

**Tried,** on the built server with Chromium and a fake mail relay, and in scenes for what takes days:
- A visitor, and an admin who isn't on the task. Fifty races between holder and lead, a call repeated across a kill, and a new task sent again after an outage.
- Tabs left open over a real midnight, which caught up within 5 seconds. The start of daylight saving, and all 418 zones that Node lists.
- Closing, reopening and giving more time around time away. Editing a plan in two tabs, reloading it half typed, and being taken off a task while reading it.
- Control characters, emoji and the longest texts in titles, passes and mail. Invisible characters in names. Years 0 and 9999, and huge pages on All tasks.
- One person holding 1,500 open tasks, for which Time off took 0.1 s and the board 2.7 s. Floods of tasks and of time away.

### Bugs
**1. One member can slow Time off to a crawl for everyone, and nobody can undo it.**
- *Input:* A stranger joins with a name of 100 emoji, and sends the same `time_off/add_away`, from 700 to 730 days ahead, 99,000 times. That takes a script 45 seconds. They also start 400 short tasks with Ann on them, each in a different time zone, and hold them. The admin disables them, and the server is restarted.
- *Right answer:* Everyone's screens are quick again once the stranger is disabled, or staff have some way to make them so. The limit that the owner accepted is about tasks, harms only those who are on them, and ends when they're closed.
- *What it did:* Time off took 36 s to show, with 99,001 rows and a reply of 58 MB, even for the admin, who shares no task with the stranger. It's the only screen for adding time away or a holiday. The admin's `remove_away` and `remove_holiday` got 404 and `withdraw` got 409, so the rows stay for two years. With three such accounts and short names, it took over a minute.
- Ann's board, All tasks and Days each took 22 to 25 s, against 0.03 s with the same 400 tasks and no time away. With only 10,000 spells they took 2 s.

**2. Someone can pose as a colleague, by a name with an invisible character.**
- *Input:* Ann has an account. Cy changes his name to "Ann" followed by U+FFFC, and Di changes hers to "An", U+FFFC, "n". Bo opens Pass on a task that all four are on.
- *Right answer:* Both names are refused, as they are with U+200D or U+2800. NOTES.md says "Nobody can take a name that has an invisible character".
- *What it did:* It accepted both. In Chromium the dialog offered "Ann", "Ann" and "Ann", each 24.9 px wide, and only their colors differed. The task's table showed the same. "Ann" followed by U+1D159, a blank musical symbol, was accepted too.

### For the owner to decide
The first five are gaps that README.md or NOTES.md names. I saw each of them happen.
- **No quota on tasks.** 8,000 long ones, made in 16 seconds, made their holder's board fail with a 507. Anyone may join by default.
- **Staff can seize a task that they're on,** by disabling its lead, taking over, and enabling the lead again.
- **A wrong clock moves days.** A pass made while it was ten days fast left Bo with 10 days, 7 over and 4 late, after it was put right. Setting it back two hours at 01:00 let a pass move Bo's day to Cy.
- **"Ann" with a Cyrillic A** is accepted beside Ann.
- **"Holds 3 tasks" only counts the reader's tasks,** which is the open question in NOTES.md. A manager who is on none of Bo's tasks sees no list.
- **A holder need never go over.** Bo, who was allowed 0 days, added that day as time away at 23:50 on three nights running. He had 3 days held and none over. They show as days away in the table, but nobody approves them, and each was on Time off for ten minutes.
- **A colleague can be called "you".** Everyone else then reads "Led by you" and "From you, today" on that person's tasks.
- **A pass can pick its own receiver.** Ann, the lead, chooses Cy, and meanwhile Bo passes the task to Cy. Her dialog then selects Bo by itself. Her first press is refused as outdated, and a second sends Bo what she wrote for Cy.
