// The coming holidays, and who will be away when.
import locale
import time { Date }
import ../../src/account
import ../../src/time_off { Absence, Holiday }
import ./badges { Portrait }
import ./layout { Field, Shell }

view TimeOffScreen() at "/time-off" in Shell {
  live is_staff = await Server.account.is_staff()
  var zone = locale.zone_name() else "UTC"
  live coming = Server.time_off.coming(@zone)

  <title>"Time off"</title>
  <main class="flow">
    <hgroup>
      <h1>"Time off"</h1>
      <p>"A day off uses no allowance. Changes here only affect the days that haven't ended."</p>
    </hgroup>
    <div class="columns">
      <div class="card stack wide">
        <h2>"Time away"</h2>
        <form
          on.submit={
            await Server.time_off.add_away(@zone, form)
            form.reset()
          }
        >
          <div class="dates">
            <Field label="First day" name="first" type="date" required/>
            <Field label="Last day" name="last" type="date" required/>
          </div>
          <button class="primary">"Add my time away"</button>
        </form>
        if @coming is some(coming) { <Absences absences={coming.absences}/> }
      </div>
      <div class="card stack">
        <h2>"Office holidays"</h2>
        if @is_staff {
          <form
            on.submit={
              await Server.time_off.add_holiday(@zone, form)
              form.reset()
            }
          >
            <Field label="Date" name="date" type="date" required/>
            <button>"Add a holiday"</button>
          </form>
        }
        if @coming is some(coming) {
          <Holidays holidays={coming.holidays} may_remove={@is_staff}/>
        }
      </div>
    </div>
  </main>
}

view Absences(absences: [Absence]) {
  <ul class="list absences">
    for absence in absences {
      dates = describe(absence.first, absence.last)
      <li tabindex="-1">
        <Portrait person={absence.person}/>
        <div><span class="name">{absence.person.name}</span><small>{dates}</small></div>
        if absence.person.is_me {
          <button
            class="small ghost"
            aria-label="Remove {dates}"
            on.click={await Server.time_off.remove_away(absence.id)}
          >
            "Remove"
          </button>
        }
      </li>
    }
  </ul>
  if absences.is_empty() { <p class="muted">"Nobody has any time away coming."</p> }
}

view Holidays(holidays: [Holiday], may_remove: Bool) {
  <ul class="list holidays">
    for holiday in holidays {
      <li tabindex="-1">
        <div>{locale.date(holiday.date)}</div>
        if may_remove {
          <button
            class="small ghost"
            aria-label="Remove the holiday on {locale.date(holiday.date)}"
            on.click={await Server.time_off.remove_holiday(holiday.id)}
          >
            "Remove"
          </button>
        }
      </li>
    }
  </ul>
  if holidays.is_empty() { <p class="muted">"No holidays are coming."</p> }
}

fn describe(first: Date, last: Date) -> Text {
  if first == last { locale.date(first) } else { "{locale.date(first)} to {locale.date(last)}" }
}
