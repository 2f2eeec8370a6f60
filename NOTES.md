# Notes

[README.md](README.md) explains the words that are used here, and gives the limits.

## Rules that must always hold

### Who may see and do what
| Who | Sees | May |
|-|-|-|
| A visitor | Nothing | Join, sign in and reset their password |
| A colleague | Everyone's name, the holidays, and who will be away when | Start a task with any colleagues on it, and so lead it. Add and remove their own time away |
| A participant in a task | All of that task | Take over as lead, if it's open and the lead's account has been disabled |
| Its holder | The same | Pass it to another participant |
| Its lead | The same | Pass it, whoever holds it. Change its plan, hand over the lead, finish it, call it off and reopen it |
| Staff and admins | Email addresses, but no task that they aren't on | Invite and disable people, and add and remove office holidays. Admins give roles |

- Nobody learns anything about a task that they aren't on, or can change it.

### Names
- Nobody joins, is invited or is renamed with a name that reads as someone else's. Spaces, capitals and the width of letters are ignored, and I, İ, ı and i are one letter, but other accents tell names apart. A new name also needs a letter or a digit, and may have only letters, their marks, digits, spaces and punctuation. Anything else, such as a symbol, a tab, an invisible character or a mark that follows no letter, is refused with the reason. Someone whose saved name breaks this rule can keep it, save it again or be invited again under it.

### Passing
- An open task has exactly one holder, and the holder and the lead are among its participants.
- Only the current holder or the lead can pass a task. Their pass is accepted, if it's from an up-to-date screen, of an open task, and to another participant who can sign in.
- Every pass says what's needed, and is recorded under the name of whoever made it.
- Any change to a task, including its plan, outdates the screens that showed it. A pass from one is refused, even if the task has since come back to the same holder.
- A pass goes only to the person whom the Pass dialog opened with, or whom its maker then picked. It opens with whoever passed the task, or else the only person that it offers. If the chosen person can no longer be passed to, what was written stays, and nobody is chosen until the user picks, even if only one is left or that person comes back. Escape or a click beside the dialog asks before discarding what was written, and Cancel doesn't.
- A closed task can't be passed or replanned until its lead reopens it.

### The board
- Everyone sees what they hold now and what they're waiting to get back, which is each open task that they're on, and that they lead or have started, passed or held, while someone else has it.
- Each open task that someone is on is on their board just once, and no other task is.

### Counting days
- Each day belongs to whoever held the task at its end, and the holders' days always add up to the task's age.
- The holders' late days always add up to how late the task is.
- Someone is over their allowance when their days used, across all their turns, come to more than it. Those are their days held less their days off.
- A day that was late or over as it ended always shows, either as that or as excused.
- The strip, the history, the totals and a task's own figures all show that same count.
- Nobody is charged a day for a task that they never held.

### The clock
- Whatever the server's clock does, no pass is edited, erased or backdated, no task is deleted, and no day before a task's latest pass moves to someone else or changes whether it was off. A reopening counts as a pass, and a task's date never goes back before its latest one. Only the days since then depend on the clock, and they only move if it's set back. If one of them then ends twice:
  - It's excused if it was late or over under a plan of either time, and isn't now, apart from the case among README.md's limits.
  - A change of week, holiday or time away that was made after it first ended doesn't reach it, though a new week always applies from the task's next pass.

### Days off
- A day is off if it's outside the task's working week, is an office holiday, or is in its holder's time away.
- A day off never uses an allowance, and is never over. It still counts in its holder's days held and late days, and in the task's age.
- Once a day has ended in a task's time zone, nothing changes whether it was a day off. That goes for the days for which a reopened task was closed, too.
- Nobody can change someone else's time away, not even an admin.
- Nobody can add more than 300 spells in 365 times 24 hours, counting those that they've since removed. One more is refused with the reason, but removing one is always allowed. Holidays don't count.

### What someone holds when they go away
- Every task that Time off lists under a spell is open and held by that person, and none is listed twice.
- The number in a list's heading is the tasks shown plus the "more".

### Planning
- Only the lead sets the due date, the working week, the participants and their allowances.
- No change of plan makes a day late or over that wasn't so as it ended.
- Only the lead closes or reopens a task, and a closed task's lead never changes.
- Every change to a task's plan or its lead, and every closing, is shown in its history, with who made it and when. The history shows nothing that didn't happen.

## Other rules that a user would notice

### Days and late days
- A day ends at midnight in the time zone in which the task was started, for everyone on it.
- Today isn't counted until it ends. So a task is 0 days old on its first day, and passing it on before midnight costs nothing.
- A task that's finished on its due date is on time. From the due date on, each day is a late day of whoever held the task at its end, even if it reached them late. So the app always shows who went over their allowance beside the late days.
- Days over and late days go by the current plan. A day that was late, or over its holder's allowance, under the plan in force as it ended, and isn't now, is an excused late day or an excused day over of that holder. More time that's given before a day ends excuses nothing.

### Plans
- A task has up to 12 participants, whose order isn't part of its plan. Saving the same people in another order changes nothing, and beside a real change it isn't recorded.
- Anyone who has held a task stays on it, and anyone else who is taken off can no longer see it.
- Nobody can be added to a task, or passed one, until they've joined or while their account is disabled.
- A due date can't be set to a day that has passed. A late task can keep the one that it has.
- A plan that lowers someone's allowance to less than the days that they've used so far is refused whole, with their name and their days used. Keeping or raising an allowance is always accepted, even if they're still over.
- A working week has at least one day. A new task offers Monday to Friday, and one that was saved without a week has all seven. A new week applies from the day that it's saved, and excuses nothing.
- The plan's form compares the allowances with the working days from the start up to the day before the due date, by the form's week and the holidays, including those that have passed. Nobody's time away comes into it.

### Closing and reopening
- A task that's started by mistake or abandoned is called off, which closes it as finishing does.
- A reopened task goes to its lead, and so do the days for which it was closed. Those are judged by the plan that it was closed with, so they can be late, over or excused too.
- A closed task can't be reopened while its lead is disabled.

### Holidays and time away
- A holiday is one date, for every task, and adding it again changes nothing. A spell includes its first and its last date, and may overlap another.
- Either is refused, with the reason, if a date has passed in the device's time zone or is over 730 days ahead there, or if its last date is before its first.
- Adding or removing either only affects the days that haven't ended in each task's time zone. It excuses nothing, adds nothing to a history and outdates no screen.
- Time off lists each until its last date has passed on the reader's device. It leaves out a disabled person's spells, and the list under them, until they're enabled again, though those days still count as away.
- Under each person's earliest listed spell, Time off lists the open tasks that they hold and that the reader is on, if that spell has begun or begins within 7 days on the reader's device. Of spells that begin together, the one that ends first is the earliest. Someone who holds none gets no list.
- That list is headed "Holds 3 tasks", and gives each one's title, which opens it, its lead and its due date. The earliest due date is first, and ties go by title, ignoring capitals. It shows five at most, and then "and 2 more". A task is marked "Due before they're back" if it's due on or before the spell's last date, even if it's already late.
- Someone who is away today in a task's time zone is marked "Away through Mar 8", as its holder and wherever a holder is picked. They can pass and be passed to.
- For both of those marks, spells that touch or overlap count as one, however far ahead, but a weekend or a holiday between two doesn't join them.

### What the screens show
- Each part of the board has the earliest due date first. A task that someone is on, but neither holds nor is waiting for, is listed as not having reached them.
- An open task's card and screen give the date by which its holder must pass it: the first day from today on that would be over if they held it at its end, whatever the due date. If it's after the due date, the same sentence gives that too. Someone who is already over gets none.
- A task's table and Days give each person's days off, and how many of those were off only because they were away. The strip draws all days off alike, and apart from days used and days over.
- A task's table and Days show any excused days beside the days over and the late days, as in "3 plus 2 excused". Wherever a task is called on time or late, its excused late days are given too, and it doesn't say "Nobody has gone over" if days over were excused.
- No two people on a task share a color, and nor do any on Days until it lists more than twelve.
- A search can have up to 100 different words.

### Mail
- Someone who is passed a task is mailed its title and what's needed, unless they've turned that off or been disabled by the time that it's sent.
