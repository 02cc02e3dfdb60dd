// One job in the list.
import icons { Icon }
import locale
import time { Date }
import ../../share/job { Booking }
import ../../share/span { Minute }
import ../../src/board { Card }
import ../../src/household { Home }
import ./calendar { Calendar }
import ./job_buttons { ChanceToHelp, ConfirmButton, CrewButtons }
import ./job_words
import ./names { Crew }

pub fn booking_of(card: Card) -> Booking? {
  match card.stage {
    :confirmed(booking) | :suggested(booking) => booking
    :waiting(_) => none
  }
}

// `rivals` has the titles of jobs whose suggestions want some of the same people at the same time.
pub view JobCard(home: Home, calendar: Calendar, card: Card, rivals: List<Text>) {
  live booking = booking_of(card)

  <article class="card job" class.confirmed={card.stage is :confirmed(_)}>
    <DateTile date={@booking.map(it => calendar.date_of(it.span.start))}/>
    <div class="about">
      <h3><a href="/jobs/{card.id}">{card.details.title}</a></h3>
      <p class="needs muted">{job_words.needs(home, card.details)}</p>
      <Limits home={home} calendar={calendar} card={card}/>
      if @booking is some(booking) {
        <p class="when">
          {calendar.job_when(booking.span)}
          if card.stage is :confirmed(_) { <Urgency now={home.now} booking={booking}/> }
        </p>
      }
      if card.stage is :waiting(waiting) {
        <p class="obstacle">{job_words.obstacle(home, card.details, waiting.obstacle)}</p>
      }
      if card.setback is some(setback) {
        <small>{job_words.setback(home, calendar, setback)}</small>
      }
      if not rivals.is_empty() { <small>{job_words.overlap(rivals)}</small> }
    </div>
    <NextStep home={home} calendar={calendar} card={card}/>
  </article>
}

view NextStep(home: Home, calendar: Calendar, card: Card) {
  match card.stage {
    :confirmed(booking) => {
      <footer>
        <Crew home={home} ids={booking.crew}/>
        <div class="buttons"><CrewButtons home={home} card={card} booking={booking}/></div>
      </footer>
    }
    :suggested(booking) => {
      <footer>
        <Crew home={home} ids={booking.crew}/>
        if card.allowed.has(:confirm) {
          <ConfirmButton
            class="next-step"
            card={card}
            booking={booking}
            aria-label="Confirm: {card.details.title}"
          />
        }
      </footer>
    }
    :waiting(waiting) => {
      if waiting.my_chance is some(chance) {
        <div class="below">
          <ChanceToHelp home={home} calendar={calendar} card={card} chance={chance}/>
        </div>
      }
    }
  }
}

pub view Limits(home: Home, calendar: Calendar, card: Card) {
  words = job_words.limits_of(home, calendar, card)

  if not words.is_empty() { <p class="limits muted">{words}</p> }
}

pub view Urgency(now: Minute, booking: Booking) {
  if not booking.is_due(now) {
    <span class="badge warning">"Did it happen?"</span>
  } else if booking.span.start <= now {
    <span class="badge success">"Happening now"</span>
  }
}

// The card says the same in words.
view DateTile(date: Date?) {
  <div class="tile" class.undated={date is none} aria-hidden="true">
    if date is some(day) {
      <span>{locale.date(day, style: :short_weekday)}</span>
      <b>"{day.day}"</b>
    } else {
      <Icon name={icons.hourglass}/>
    }
  </div>
}
