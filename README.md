# Whose Move Is It

This is a web app for work that bounces between colleagues, such as a contract that needs a draft, an answer and a signature. It shows whose move it is on each task, and if a task finishes late, it shows where the days went.

- Every open task has one **holder**, whose move it is. They **pass** it to someone else on the task, and say what they need. Each day belongs to whoever held the task at its end.
- A task's **lead** is the person in charge of it, who is at first whoever started it. The lead sets its plan, which includes its due date and who is on it. Only the lead can close it, so a holder who is done passes it on or back.
- An **allowance** is how many working days the lead gives someone to hold the task, across all their turns. Any more are **days over**. If the lead later gives more time, the late days and days over that this forgives are shown as **excused**.
- A **spell** is a run of days for which someone has said that they'll be away. Those are **days off**, as are office holidays and the days outside a task's working week, and they use no allowance.

[SPEC.md](SPEC.md) is the brief, and [NOTES.md](NOTES.md) has the rules.

## Trying it
You need Stet, and Node 22.15 or later. Start the server from this folder, and wait until it prints "Open http://127.0.0.1:8081". The first build takes a minute or two.

    stet run --watch

1. Open http://127.0.0.1:8081 and press **Create an account**. Enter `ann@example.com`, the name `Ann` and the password `a-password`, and press **Join**. The server prints the mail that it would have sent, so copy the code, which looks like `7t77-ueux-csrn`, from its terminal into **Code**, and press **Join** again.
2. Do the same in a private window, as `bo@example.com` with the name `Bo`.
3. In Ann's window, press **New task**. Give it the title `Lease`, and a due date that's two weeks away. Type `Bo` in **Add a colleague** and press Enter, which gives him an allowance of 2 days.
4. Under **Who has it first?** choose Bo. Choose **Draft**, type `A first go` as what you need, and press **Start the task**. The task's screen opens, and says "Bo's move".
5. Bo's window now says "It's your move on 1 task". Press **Pass** on the card for Lease. Ann is already chosen, so choose **Review**, type `Is this what you meant?` and press **Pass it**.
6. Ann's window now says "Your move", with Bo's question. In Bo's, Lease has moved to "Waiting to get back", and says "Ann's move".

Everyone has held it for 0 days so far, since a day only counts once it has ended. Ctrl-C stops the server, and what you've entered stays in the folder data/.

## The screens
- **My moves** is your board. It has what you hold, with the date by which to pass it, and what you're waiting to get back. You're also mailed when a task reaches you.
- **A task's screen** draws a strip of who held it when, sets their days against their allowances, and has its history of passes and changes.
- **All tasks** searches the titles and the people of every task that you're on, open or closed.
- **Days** adds up each colleague's days, across the tasks that you share and that are open or were closed in the last 90 days.
- **Time off** has the office's holidays and everyone's spells. Before someone goes away, it lists which of your tasks they still hold, and marks what's due before they're back.

## Limits
- **There's no quota of tasks.** A colleague can put another on any number of tasks, and nobody can leave one. About 8,000 long ones, which a script makes in seconds, stop that person's board from loading until they're closed one by one. Their other screens still open by their addresses.
- **Closed tasks slow Days and All tasks.** With 50,000 that each had twelve people and were called off the day that they began, Days took 0.6 s and All tasks 1 s. The most that's been tried is 196,000, started by four people, which took 2 s and 3.4 s.
- **A flood of time away that an earlier release saved stays.** Time off lists it until its owner is disabled. If its spells were removed, or began on the day that they were added, it can still slow the lists of those who share open tasks with its owner in many time zones, until those are passed on or closed.
- **Nobody approves time away,** even for today. So a holder can keep from going over by adding each day before it ends, though it shows among their days away.
- **A device whose time zone is a bare offset,** such as +05:30, can't start a task or use Time off.
- **The server's clock is believed.** If it's set back across midnight, the days since a task's latest pass are counted again, so a pass can still move them, and a new plan, a holiday or time away can judge them afresh. A pass or a reopening that's made while it's ten days fast charges the last holder ten days for good. A holiday or time away that's removed then still counts for those ten days.
- **A day off that only a wrong clock made a working day may not be excused.** Say that a lead cuts Bo to the days that he's used, the clock is set back across midnight, and one of his days off before the cut is undone. He's then a day over. If the cut is later undone too, that day isn't shown as excused, since it wasn't over as it first ended.
- **Names can still look alike,** so "Ann" with a Cyrillic A can pose as Ann where people are picked.
- **A name can't have a joiner** (U+200C or U+200D), though Persian and some Indic names are spelled with one. It's refused as an invisible character, so write the name with a space in its place, or with nothing there. Anyone who already has such a name keeps it.
- **Someone can be called "you",** and everyone then reads "Led by you" on their tasks.
- **A title or a need can be made of characters that don't show.**
- **On a phone that's 360 px wide,** All tasks cuts off the holder's portrait at the end of a late task's strip.

## What's proved, and what's only tested
A proof covers every input, and a test covers only those that it tries. This runs both:

    stet prove --thorough && stet test --thorough --scripts

### Proved
- **Who may do what.** Only the people on a task can read it or change it. Only its holder or its lead can pass it, and only its lead can replan, close, reopen or hand it over. Someone else can take over only from a lead who is recorded as having left. Nobody can change someone else's spells, or add more than 300 in 365 days.
- **Passing.** A pass is accepted just when it's from the holder or the lead of an open task, on an up-to-date screen, to another person on it who can sign in. It's saved as it was asked for, under its maker's name. Any change to a task outdates the screens that showed it.
- **Other actions.** Starting, replanning, closing, reopening, changing the lead and adding a spell are each accepted just when NOTES.md allows it, and so is a holiday that staff add.
- **The past stays as it was.** No pass is edited or erased, and no task is deleted. Every change of plan or lead, and every closing, is recorded truly and for good. Once a day has been counted, no change gives it to someone else, alters whether it was off, or newly makes it late or over. Even a clock that's set back can't move a day before a task's latest pass, or alter whether it was off.
- **The count.** Each person's days are those at whose end they held the task. Everyone's add up to its age, and their late days add up to how late it is. A day is off by the working week, holidays and spells as they stood when it ended. Someone is over by as much as their other days exceed their allowance, and a day is excused just when it was late or over as it ended and isn't now.
- **What the page is sent.** A task's figures, strip and date to pass by follow that count, on its screen and on the board, and its history has every pass and change. The board has each of your open tasks once, in the right part, with the earliest due date first. Each figure on Days is the sum of that person's on the tasks that it covers.
- **Time off.** It's sent every coming spell, except of people who are recorded as having left. Its lists of what someone holds have only your open tasks that they hold, each once, and are rightly counted and marked.
- **Privacy.** The board, a task's screen and plan, All tasks, Days and Time off's lists of what's held give you the same reply, whatever tasks there are that you aren't on. If you try to change such a task, you're refused as if it didn't exist. This covers the calls that src/privacy.stet lists.

The proofs take the server's clock, the day in a time zone, who is signed in, and Stet's store on trust. They end at the server's reply, and don't cover what an earlier release saved. They're about calls that finish, and a call can still fail on a bug, a full disk, or a limit on memory or time.

### Checked on every change, but not proved
The server refuses to save anything that breaks one of these.
- A task's holders and its lead are on it, each pass says what's needed, and its week has a working day.
- Only staff can set someone else's name, change the holidays or say who has left. Nobody can turn someone else's mail on or off.
- A new name follows the rule in NOTES.md, and doesn't read as anyone else's.

### Only tested
- **The page** is only tested: all that it draws and offers, that it says truly which version of a task it showed, and that a pass goes only to the person who was chosen in its dialog.
- **Accounts and mail** are only tested, as are people's colors, which characters a name may have, which names read the same, and that having left means a disabled account.
- **Parts of the count** are only tested: which day it is in a time zone, a date's day of the week, that the spells which count are the holder's own, and that a holiday lasts one day. So are the excused days of a task that an earlier release saved, or whose days ended twice because the clock was set back.
- **Parts of the screens** are only tested: all of All tasks but its privacy, the order and the 90 days of Days, the plan form's count of working days, and who is marked as away. So are the history's wording, where a change comes among its passes, and that it has no other lines.
- **The rest of Time off** is only tested: its holidays and dates, that it has no spell that's over or removed, which five tasks a list shows, their order and their lead, and which spell has the list if two begin together.
- **The rest of privacy** is only tested: that the other calls and a new task's id give nothing away, and that mail goes only to the new holder. Nothing checks what a reply's timing gives away.
- **Mishaps** are tested with two people acting at once, lost replies, crashes, restarts and generated requests.
- **Speed and memory** are tested with 1,500 open tasks, 730 holidays, 1,000 spells and 400 time zones. After `stet build`, slow/flood.py tries 16,000 open tasks, and slow/called_off.py tries 50,000 closed ones.

## Reading the code
Start with src/model.stet for what a task is, src/days.stet for the count, src/days_off.stet for which days are off, src/access.stet for who may do what, and src/state.stet for the rules that every change has to pass. Most other files in src/ export what one of the screens in site/src/ calls.

The page uses Stet's look, data table, dialog, toasts, menus, tooltips, combobox, avatars and icons. It leaves out MultiSelect, since each person who's picked needs a row for their allowance, and tabs, since what you hold and what you're waiting for belong side by side. It has too few commands to need shortcuts. There's no part for charts, so the strip is drawn by hand. The holidays and the time away are plain lists, since they have nothing to sort or compare. So is what someone holds, which is five lines at most, in a fixed order.

## Putting it online
Anyone who can reach the server and confirm an email address can join, so on a public address set `anyone_may_join` to false in share/joining.stet. Staff can invite members and disable them. Admins also give roles, and can demote or disable each other.

For a hosting service, run `stet release --verify --target x86_64-linux-gnu` and then `stet deploy docker`, which adds a Dockerfile and out/backup. Ship everything in out/, and give it these settings. `stet doc DEPLOY BACKUPS` has the rest.
- HOST=0.0.0.0 serves other machines, and PORT is 8080 by default. HOSTS lists the names that people call it by, separated by commas, such as notes.example.com or a router's nas.lan or nas.fritz.box. The server refuses any other, apart from an address or a local name such as localhost.
- STET_BEHIND_PROXY=https says that a proxy in front of it handles TLS. With no proxy, as on a local network, set it to `none`. Passwords and cookies then travel unencrypted.
- DATA is the folder that it saves in, which has to be on a disk that lasts. After the first start, set DATA_THERE=1, so that it won't start empty if that disk is missing. Back it up with `out/backup --from FOLDER --to NEW_FOLDER`, and never with cp.
- ADMIN_EMAIL and ADMIN_PASSWORD add an admin. Use an address that's yours, since its mail can reset the password. If no admin can sign in, a new address adds another.
- SMTP is the mail relay's HOST:PORT, and SMTP_LOGIN is user:password@HOST if it needs a login. MAIL_FROM is the sender's address, and SITE_URL is where a mail's links lead.
