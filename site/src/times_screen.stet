// Where a housemate says when they're free, a week at a time.
import icons { Icon }
import locale
import time { Date }
import ../../share/span { max_minutes_ahead, minutes_a_day, Span }
import ../../src/free_times { Schedule }
import ../../src/household
import ./calendar { add_days, Calendar }
import ./layout { Shell }
import ./time_form { TimeForm }
import ./week_grid { WeekGrid }

const last_week = max_minutes_ahead / minutes_a_day / 7

// A week here is seven days from today's weekday, so that none of it is in the past.
view TimesScreen(edit week: Int = 0) at "/times" in Shell {
  live home = await Server.household.home()
  live schedules = await Server.free_times.everyone()
  live calendar = Calendar.parse(@home)
  live shown_week = @week.clamp(0, last_week)
  live days = List.filled_by(7, i => add_days(@calendar.today(), 7 * @shown_week + i))

  mine = @schedules.first_where(it => it.person.id == @home.me.id) else return
  others = @schedules.filter(it => it.person.id != @home.me.id).flat_map(unbooked)

  <title>"My free times"</title>
  <header>
    <hgroup>
      <h1>"When can you help?"</h1>
      <p>"You'll only be suggested for the times that you mark here."</p>
    </hgroup>
    <div class="row">
      <button
        class="icon"
        aria-label="Earlier week"
        disabled={@shown_week == 0}
        on.click={@week = @shown_week - 1}
      >
        <Icon name={icons.chevron_left}/>
      </button>
      <strong role="status">
        "{locale.date(@days[0], style: :month_and_day)} – {locale.date(@days[6], style: :month_and_day)}"
      </strong>
      <button
        class="icon"
        aria-label="Later week"
        disabled={@shown_week == last_week}
        on.click={@week = @shown_week + 1}
      >
        <Icon name={icons.chevron_right}/>
      </button>
    </div>
  </header>
  <div class="with-aside">
    <div class="card stack">
      <small>
        "Tap a half hour to mark it or clear it. With a mouse, drag across hours and days."
      </small>
      <WeekGrid calendar={@calendar} days={@days} mine={mine} others={others}/>
    </div>
    <div class="stack">
      <TimeForm calendar={@calendar} first_day={@days[0]}/>
      <TimeList calendar={@calendar} days={@days} spans={unbooked(mine)}/>
    </div>
  </div>
}

fn unbooked(schedule: Schedule) -> List<Span> {
  var left = copy schedule.free
  for job in schedule.booked { left = span.minus(left, job.span) }
  left
}

view TimeList(calendar: Calendar, days: List<Date>, spans: List<Span>) {
  live parts = days.flat_map(day => calendar.parts_on(day, spans))

  <div class="card stack">
    <h2>"Free in these seven days"</h2>
    if @parts.is_empty() { <p class="muted">"You haven't marked any times."</p> }
    <ul class="list" id="my-times" tabindex="-1">
      for part in @parts {
        <li>
          <div>
            {calendar.day_name(calendar.date_of(part.start))}
            <small>{calendar.free_times(part.span)}</small>
          </div>
          <button
            class="ghost small"
            aria-label="Withdraw {calendar.free_when(part.span)}"
            on.click={await Server.free_times.withdraw([part.span])}
          >
            "Withdraw"
          </button>
        </li>
      }
    </ul>
  </div>
}
