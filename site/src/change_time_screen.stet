// The form for giving a confirmed job another time. It has a screen of its own, since the job's
// screen goes when the job is done, and would take what was typed with it.
import calls { Seen }
import router
import time { Date, TimeOfDay }
import widgets/toasts
import ../../share/clock { clock_of }
import ../../share/span { Minute }
import ../../src/crews { Proposal }
import ../../src/free_times
import ../../src/household { Home }
import ./calendar { Calendar, length }
import ./day_chart { DayChart }
import ./layout { Field, Shell }
import ./names { Crew }

const too_late = "This job's time can't be changed now."

view ChangeTimeScreen(id: Text) at "/jobs/{id}/time" in Shell {
  live home = await Server.household.home()
  live current = await Server.crews.due_job(id)
  live schedules = await Server.free_times.everyone()
  live calendar = Calendar.parse(@home)
  var first_shown = @current

  <title>"Change the time"</title>
  if @first_shown is some(first_shown) {
    <div class="stack new-time">
      <NewTimeForm home={@home} calendar={@calendar} first_shown={first_shown} current={@current}/>
      <DayChart calendar={@calendar} schedules={@schedules} booking={@current?.booking}/>
    </div>
  } else {
    <h1>{too_late}</h1>
    <a href="/">"Go to the jobs"</a>
  }
}

// The fields start from `first_shown`, and don't follow other people's changes.
view NewTimeForm(home: Home, calendar: Calendar, first_shown: Proposal, current: Proposal?) {
  var seen = first_shown

  fn save(day: Date, start: TimeOfDay) {
    own_start = @seen.booking.span.start
    minute = minute_for(calendar, day, start, own_start)

    // allow(unchecked-edit): `seen` doesn't follow a refresh, so the server can say what changed.
    await Server.crews.change_time(Seen.of(@seen), minute) catch error {
      // They've now been told about the other change, so they may send theirs again.
      if error.code == "changed_elsewhere" { @seen = current else @seen }
      fail error
    }

    if minute != own_start {
      toasts.show("“{@seen.details.title}” has its new time.", kind: :success)
    }

    router.return_to("/jobs/{first_shown.job_id}")
  }

  // allow(unchecked-edit): it's sent with `seen`, so it's refused after anyone else's change.
  <form class="card" key={first_shown.job_id} on.submit={await save(form)}>
    <hgroup>
      <h1>"Change the time"</h1>
      <p>"{@seen.details.title} · {length(@seen.details.minutes)}"</p>
    </hgroup>
    if current is some(job) {
      <p id="present">"Confirmed for " <strong>{calendar.job_when(job.booking.span)}</strong></p>
      <Crew home={home} ids={job.booking.crew}/>
    } else {
      <p id="present">{too_late}</p>
    }
    start = first_shown.booking.span.start
    <div class="pair">
      <Field label="Day" name="day" type="date" value="{calendar.date_of(start)}" required/>
      <Field label="Start" name="start" type="time" value="{calendar.time_of_day(start)}" required/>
    </div>
    <small>"The crew stays the same, and is told by email."</small>
    <footer>
      <button class="primary">"Save the new time"</button>
      <button type="button" on.click={router.return_to("/jobs/{first_shown.job_id}")}>
        "Cancel"
      </button>
    </footer>
  </form>
}

// A time that the clocks repeat stands for its first pass, unless the job is already at its second.
fn minute_for(calendar: Calendar, day: Date, start: TimeOfDay, own_start: Minute) -> Minute {
  is_unchanged = day == calendar.date_of(own_start) and start == calendar.time_of_day(own_start)
  if is_unchanged { own_start } else { calendar.minute_at(day, clock_of(start)) }
}
