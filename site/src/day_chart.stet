// One day's free times, with a row for each housemate.
import icons { Icon }
import time { Date }
import ../../share/job { Booking }
import ../../src/free_times { Schedule }
import ./axis { Axis, hour_name }
import ./calendar { add_days, Calendar, Part }
import ./names { Person }

// It starts on the day of `booking`, and outlines that in the rows of its crew.
pub view DayChart(calendar: Calendar, schedules: List<Schedule>, booking: Booking?) {
  var chosen: Date? = none
  live day = @chosen else calendar.date_of(booking?.span.start else calendar.now)
  live spans = schedules.flat_map(it => it.free + it.booked.map(job => job.span))
  live axis = Axis.around(calendar.parts_on(@day, @spans))

  <div class="card stack chart" style.--hours="{@axis.hour_count()}">
    <div class="row">
      <h2>"Who's free"</h2>
      <div class="row end">
        <button
          class="icon ghost"
          aria-label="Earlier day"
          disabled={@day <= calendar.today()}
          on.click={@chosen = add_days(@day, -1)}
        >
          <Icon name={icons.chevron_left}/>
        </button>
        <strong role="status">{calendar.day_name(@day)}</strong>
        <button class="icon ghost" aria-label="Later day" on.click={@chosen = add_days(@day, 1)}>
          <Icon name={icons.chevron_right}/>
        </button>
      </div>
    </div>
    <div class="rows">
      <div class="axis" aria-hidden="true">
        for hour in @axis.labeled() { <small>{hour_name(hour)}</small> }
      </div>
      for schedule in schedules key schedule.person.id {
        <Person name={schedule.person.name}/>
        <Track calendar={calendar} day={@day} axis={@axis} schedule={schedule} booking={booking}/>
      }
    </div>
    <div class="legend" aria-hidden="true">
      <span><i class="free"></i>"Free"</span>
      <span><i class="booked"></i>"Confirmed for a job"</span>
      if booking is not none { <span><i class="wanted"></i>"This job"</span> }
    </div>
  </div>
}

view Track(calendar: Calendar, day: Date, axis: Axis, schedule: Schedule, booking: Booking?) {
  <div class="track" role="group" aria-label="{schedule.person.name}'s day">
    for part in calendar.parts_on(day, schedule.free) {
      <Bar class="free" axis={axis} part={part} label="Free, {calendar.free_times(part.span)}"/>
    }
    for job in schedule.booked {
      for part in calendar.parts_on(day, [job.span]) {
        <Bar
          class="booked"
          axis={axis}
          part={part}
          label="{job.title}, {calendar.job_times(job.span)}"
        />
      }
    }
    if booking is some(wanted) and wanted.crew.has(schedule.person.id) {
      for part in calendar.parts_on(day, [wanted.span]) {
        <Bar class="wanted" axis={axis} part={part} label="This job"/>
      }
    }
  </div>
}

view Bar(axis: Axis, part: Part, label: Str, ...div) {
  <div
    role="img"
    tabindex="0"
    aria-label={label}
    data-tip={label}
    style.inset-inline-start="{axis.offset(part.from)}%"
    style.width="{axis.extent(part.from, part.until)}%"
    ...
  ></div>
}
