// The buttons that move a job on. Each sends what the person was shown, so the server can refuse it
// if that's out of date.
import calls
import icons { Icon }
import router
import widgets/dialog
import widgets/toasts
import ../../share/job { Booking }
import ../../src/board { Card }
import ../../src/crews { Proposal }
import ../../src/free_times
import ../../src/household { Home }
import ./calendar { Calendar }
import ./job_words
import ./names { names_of }

pub view ConfirmButton(card: Card, booking: Booking, ...button) {
  live decision = calls.deciding_on(Proposal { job_id: card.id, details: card.details, booking })

  <button
    on.click={
      await Server.crews.confirm(@decision.seen)
      toasts.show("“{card.details.title}” is confirmed.", kind: :success)
    }
    ...
  >
    "Confirm"
  </button>
}

const no_minutes = "The job goes back on the list, and nobody gets the minutes."

// For a job that has a confirmed crew. The board has many, so there they're fewer and quieter.
pub view CrewButtons(home: Home, card: Card, booking: Booking, is_on_own_screen: Bool = false) {
  live decision = calls.deciding_on(Proposal { job_id: card.id, details: card.details, booking })
  live title = card.details.title
  live has_ended = not booking.is_due(home.now)

  fn mark_done() {
    early = if home.now < booking.span.start { "Its time hasn't come yet. " } else { "" }
    detail = "{early}It will count for {names_of(home, booking.crew)}, and can't be undone."
    if await dialog.confirm("Is “{@title}” done?", detail: detail, accept: "Yes, it's done") {
      await Server.crews.mark_done(@decision.seen)
      toasts.show("That's one more done. Thanks for the hand!", kind: :success)
      if router.segments().has(card.id) { router.replace("/") }
    }
  }

  // If they accept, this returns the ids of the later jobs that the question named.
  fn ask(question: Text, outcome: Text, accept: Text, is_destructive: Bool = false) -> List<Text>? {
    going = await Server.crews.going_too(card.id)
    detail = job_words.with_going(outcome, going)
    is_sure =
      await dialog.confirm(question, detail: detail, accept: accept, is_destructive: is_destructive)
    if is_sure { going.map(job => job.id) } else { none }
  }

  fn drop_out() {
    outcome = "The job goes back on the list, and you'll no longer be free at that time."
    named = (await ask("Drop out of “{@title}”?", outcome, "Drop out")) else return
    await Server.crews.drop_out(@decision.seen, named)
  }

  fn mark_missed() {
    question = "Say that “{@title}” didn't happen?"
    named = (await ask(question, no_minutes, "It didn't happen", is_destructive: true)) else return
    await Server.crews.drop_out(@decision.seen, named)
  }

  fn call_off() {
    outcome = if @has_ended {
      no_minutes
    } else {
      "The job goes back on the list, and everyone keeps their free times."
    }

    named = (await ask("Call off this crew?", outcome, "Call it off")) else return
    await Server.crews.call_off(@decision.seen, named)
  }

  if card.allowed.has(:mark_done) {
    <button class="next-step" aria-label="Mark done: {@title}" on.click={await mark_done()}>
      <Icon name={icons.check}/>"Mark done"
    </button>
  }
  if card.allowed.has(:drop_out) {
    label = if @has_ended { "It didn't happen" } else { "Drop out" }
    <button
      class.ghost={not is_on_own_screen}
      aria-label="{label}: {@title}"
      on.click={if @has_ended { await mark_missed() } else { await drop_out() }}
    >
      {label}
    </button>
  }
  if is_on_own_screen and card.allowed.has(:change_time) and not @has_ended {
    <a class="button" href="/jobs/{card.id}/time">"Change the time"</a>
  }
  if card.allowed.has(:call_off) {
    <button
      class.ghost={not is_on_own_screen}
      aria-label="Call off: {@title}"
      on.click={await call_off()}
    >
      "Call off"
    </button>
  }
}

// For a job that would have a crew if the viewer offered one more time.
pub view ChanceToHelp(home: Home, calendar: Calendar, card: Card, chance: Booking) {
  live others = names_of(home, chance.crew.filter(id => id != home.me.id))

  <div class="chance">
    <p>"You could join {@others}: " <strong>{calendar.job_when(chance.span)}</strong></p>
    <button
      class="next-step"
      aria-label="I'm free then: {card.details.title}"
      on.click={await Server.free_times.offer([chance.span])}
    >
      <Icon name={icons.hand}/>"I'm free then"
    </button>
  </div>
}
