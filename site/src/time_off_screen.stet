// The coming holidays, who will be away when, and what they still hold.
import locale
import time { Date }
import ../../src/account
import ../../src/desks { Desk }
import ../../src/time_off { Holiday, ListedSpell }
import ./badges { Portrait }
import ./layout { Field, Shell }

view TimeOffScreen() at "/time-off" in Shell {
  live is_staff = await Server.account.is_staff()
  var zone = locale.zone_name() else "UTC"
  live coming = Server.time_off.coming(@zone)
  live desks = Server.desks.left_behind(@zone)

  <title>"Time off"</title>
  <main class="flow">
    <hgroup>
      <h1>"Time off"</h1>
      <p>"A day off uses no allowance. Changes here only affect the days that haven't ended."</p>
    </hgroup>
    <div class="columns">
      <div class="card stack wide">
        <h2>"Time away"</h2>
        <form
          on.submit={
            await Server.time_off.add_away(@zone, form)
            form.reset()
          }
        >
          <div class="dates">
            <Field label="First day" name="first" type="date" required/>
            <Field label="Last day" name="last" type="date" required/>
          </div>
          <button class="primary">"Add my time away"</button>
        </form>
        if @coming is some(coming) {
          <TimeAway spells={coming.absences} desks={@desks else []}/>
        }
      </div>
      <div class="card stack">
        <h2>"Office holidays"</h2>
        if @is_staff {
          <form
            on.submit={
              await Server.time_off.add_holiday(@zone, form)
              form.reset()
            }
          >
            <Field label="Date" name="date" type="date" required/>
            <button>"Add a holiday"</button>
          </form>
        }
        if @coming is some(coming) {
          <Holidays holidays={coming.holidays} may_remove={@is_staff}/>
        }
      </div>
    </div>
  </main>
}

view TimeAway(spells: [ListedSpell], desks: [Desk]) {
  <ul class="list absences">
    for spell in spells {
      dates = describe(spell.first, spell.last)
      <li tabindex="-1">
        <Portrait person={spell.person}/>
        <div><span class="name">{spell.person.name}</span><small>{dates}</small></div>
        if spell.person.is_me {
          <button
            class="small ghost"
            aria-label="Remove {dates}"
            on.click={await Server.time_off.remove_away(spell.id)}
          >
            "Remove"
          </button>
        }
        if desks.first_where(it => it.spell == spell.id) is some(desk) {
          <StillHeld desk={desk}/>
        }
      </li>
    }
  </ul>
  if spells.is_empty() {
    <p class="muted">"Nobody has any time away coming."</p>
  } else {
    <small class="muted">
      "What someone holds is only listed and counted if you're on the task."
    </small>
  }
}

view StillHeld(desk: Desk) {
  <div class="desk">
    <h3>"Holds {desk.count.with_noun("task", "tasks")}"</h3>
    <ul>
      for line in desk.lines {
        <li>
          <a href="/tasks/{line.id}">{line.title}</a>
          <span class="muted">"Led by {line.lead} · Due {locale.date(line.due)}"</span>
          if line.is_due_before_back {
            <span class="badge warning">"Due before they're back"</span>
          }
        </li>
      }
    </ul>
    if desk.more > 0 { <p class="muted">"and {desk.more.with_commas()} more"</p> }
  </div>
}

view Holidays(holidays: [Holiday], may_remove: Bool) {
  <ul class="list holidays">
    for holiday in holidays {
      <li tabindex="-1">
        <div>{locale.date(holiday.date)}</div>
        if may_remove {
          <button
            class="small ghost"
            aria-label="Remove the holiday on {locale.date(holiday.date)}"
            on.click={await Server.time_off.remove_holiday(holiday.id)}
          >
            "Remove"
          </button>
        }
      </li>
    }
  </ul>
  if holidays.is_empty() { <p class="muted">"No holidays are coming."</p> }
}

fn describe(first: Date, last: Date) -> Text {
  if first == last { locale.date(first) } else { "{locale.date(first)} to {locale.date(last)}" }
}
