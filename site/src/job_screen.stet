// One job, with the other days that it could be done on, and who is free then.
import calls
import icons { Icon }
import router
import widgets/dialog
import ../../share/job { Booking }
import ../../src/board { Card }
import ../../src/free_times
import ../../src/household { Home }
import ../../src/jobs { Listing }
import ./calendar { Calendar }
import ./day_chart { DayChart }
import ./job_buttons { ChanceToHelp, ConfirmButton, CrewButtons }
import ./job_card { booking_of, Limits, Urgency }
import ./job_words
import ./layout { Shell }
import ./names { Crew, name_of, names_of }

view JobScreen(id: Text) at "/jobs/{id}" in Shell {
  live home = await Server.household.home()
  live closeup = await Server.board.closeup(id)
  live schedules = await Server.free_times.everyone()
  live calendar = Calendar.parse(@home)
  live card = @closeup.card
  live charted = if @card.stage is :waiting(waiting) {
    waiting.my_chance
  } else {
    booking_of(@card)
  }

  <title>{@card.details.title}</title>
  <header>
    <hgroup>
      <h1>{@card.details.title}</h1>
      <p>"{job_words.needs(@home, @card.details)} · listed by {name_of(@home, @card.listed_by)}"</p>
      <Limits home={@home} calendar={@calendar} card={@card}/>
    </hgroup>
    if @card.allowed.has(:change) { <ListingButtons card={@card}/> }
  </header>
  if not @card.details.note.is_blank() { <blockquote>{@card.details.note}</blockquote> }
  <div class="columns">
    <Status home={@home} calendar={@calendar} card={@card}/>
    if @closeup.choices.size > 1 {
      <LaterDays home={@home} calendar={@calendar} card={@card} choices={@closeup.choices[1..]}/>
    }
  </div>
  <DayChart calendar={@calendar} schedules={@schedules} booking={@charted}/>
}

view ListingButtons(card: Card) {
  live decision = calls.deciding_on(Listing { id: card.id, details: card.details })

  <div class="row">
    <a class="button" href="/jobs/{card.id}/edit"><Icon name={icons.pencil}/>"Edit"</a>
    <button
      class="ghost"
      on.click={
        question = "Remove “{card.details.title}”?"
        if await dialog.confirm(question, accept: "Remove it", is_destructive: true) {
          await Server.jobs.remove(@decision.seen)
          router.replace("/")
        }
      }
    >
      "Remove"
    </button>
  </div>
}

view Status(home: Home, calendar: Calendar, card: Card) {
  <div class="card stack" id="status">
    match card.stage {
      :confirmed(booking) => {
        <div class="row">
          <span class="badge success">"Confirmed"</span>
          <Urgency now={home.now} booking={booking}/>
        </div>
        <h2>{calendar.job_when(booking.span)}</h2>
        <Crew home={home} ids={booking.crew}/>
        <p class="muted">"Anyone in the crew can mark it done."</p>
        <div class="row">
          <CrewButtons home={home} card={card} booking={booking} is_on_own_screen/>
        </div>
      }
      :suggested(booking) => {
        <div><span class="badge primary">"Earliest time"</span></div>
        <h2>{calendar.job_when(booking.span)}</h2>
        <Crew home={home} ids={booking.crew}/>
        <p class="muted">{job_words.choice_of_crew(home, card.details, booking)}</p>
        if card.allowed.has(:confirm) {
          <div><ConfirmButton class="primary" card={card} booking={booking}/></div>
        } else {
          <p class="muted">"It's only a suggestion until an organizer confirms it."</p>
        }
      }
      :waiting(waiting) => {
        holdup = job_words.holdup(waiting.obstacle)
        <div><span class="badge warning">{holdup.title}</span></div>
        <h2>{job_words.obstacle(home, card.details, waiting.obstacle)}</h2>
        if waiting.my_chance is some(chance) {
          <ChanceToHelp home={home} calendar={calendar} card={card} chance={chance}/>
        }
        if holdup is :hands { <a href="/times">"Change my free times"</a> }
      }
    }
    if card.setback is some(setback) {
      <small>{job_words.setback(home, calendar, setback)}</small>
    }
  </div>
}

view LaterDays(home: Home, calendar: Calendar, card: Card, choices: List<Booking>) {
  <div class="card stack" id="later-days">
    <h2>"Or on a later day"</h2>
    <ul class="list">
      for choice in choices key choice.span.start {
        when = calendar.job_when(choice.span)
        <li>
          <div>{when}<small>{names_of(home, choice.crew)}</small></div>
          if card.allowed.has(:confirm) {
            <ConfirmButton class="small" aria-label="Confirm {when}" card={card} booking={choice}/>
          }
        </li>
      }
    </ul>
  </div>
}
