// One day's free times, with a row for each housemate.
import icons { Icon }
import time { Date }
import ../../share/job { Booking }
import ../../src/free_times { Schedule }
import ./calendar { add_days, Calendar, Part }
import ./hours { hour_name, Hours }
import ./names { Person }

// It starts on the day of `booking`, and outlines that in the rows of its crew.
pub view DayChart(calendar: Calendar, schedules: List<Schedule>, booking: Booking?) {
  var chosen: Date? = none
  live day = @chosen else calendar.date_of(booking?.span.start else calendar.now)
  live spans = schedules.flat_map(it => it.free + it.booked.map(job => job.span))
  live hours = Hours.around(calendar.parts_on(@day, @spans))

  <div class="card stack chart" style.--hours="{@hours.count()}">
    <div class="row">
      <h2>"Who's free"</h2>
      <div class="row end">
        <button
          class="icon ghost"
          aria-label="Earlier day"
          disabled={@day <= calendar.today()}
          on.click={@chosen = add_days(@day, -1)}
        >
          <Icon name={icons.chevron_left}/>
        </button>
        <strong role="status">{calendar.day_name(@day)}</strong>
        <button class="icon ghost" aria-label="Later day" on.click={@chosen = add_days(@day, 1)}>
          <Icon name={icons.chevron_right}/>
        </button>
      </div>
    </div>
    <div class="rows">
      <div class="axis" aria-hidden="true">
        for hour in @hours.labeled() { <small>{hour_name(hour)}</small> }
      </div>
      for schedule in schedules key schedule.person.id {
        <Person name={schedule.person.name}/>
        <Track calendar={calendar} day={@day} hours={@hours} schedule={schedule} booking={booking}/>
      }
    </div>
    <div class="legend" aria-hidden="true">
      <span><i class="free"></i>"Free"</span>
      <span><i class="booked"></i>"Confirmed for a job"</span>
      if booking is not none { <span><i class="wanted"></i>"This job"</span> }
    </div>
  </div>
}

view Track(calendar: Calendar, day: Date, hours: Hours, schedule: Schedule, booking: Booking?) {
  <div class="track" role="group" aria-label="{schedule.person.name}'s day">
    for part in calendar.parts_on(day, schedule.free) {
      <Bar
        class="free"
        hours={hours}
        part={part}
        label="Free, {calendar.hours(part.span, is_job: false)}"
      />
    }
    for job in schedule.booked {
      for part in calendar.parts_on(day, [job.span]) {
        <Bar
          class="booked"
          hours={hours}
          part={part}
          label="{job.title}, {calendar.hours(job.span)}"
        />
      }
    }
    if booking is some(wanted) and wanted.crew.has(schedule.person.id) {
      for part in calendar.parts_on(day, [wanted.span]) {
        <Bar class="wanted" hours={hours} part={part} label="This job"/>
      }
    }
  </div>
}

view Bar(hours: Hours, part: Part, label: Str, ...div) {
  <div
    role="img"
    tabindex="0"
    aria-label={label}
    data-tip={label}
    style.inset-inline-start="{hours.offset(part.from)}%"
    style.width="{hours.extent(part.from, part.until)}%"
    ...
  ></div>
}
