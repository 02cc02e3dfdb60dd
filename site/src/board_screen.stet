// The first screen, which has every job that isn't done.
import icons { Icon }
import ../../src/board { Card }
import ../../src/free_times
import ../../src/history
import ../../src/household { Home }
import ./calendar { Calendar }
import ./job_card { JobCard }
import ./job_words { Holdup }
import ./layout { Shell }
import ./standings { Standings }

view BoardScreen() at "/" in Shell {
  live home = await Server.household.home()
  live cards = await Server.board.cards()
  live schedules = await Server.free_times.everyone()
  live everyone = await Server.history.standings()
  live calendar = Calendar.parse(@home)
  live has_times = @schedules.any(it => it.person.id == @home.me.id and not it.free.is_empty())
  live my_count = @cards.count(card => card.stage is :confirmed(it) and it.crew.has(@home.me.id))

  <header>
    <hgroup>
      <h1>"Jobs for several hands"</h1>
      <p>
        if @my_count == 0 {
          "You aren't confirmed for any jobs."
        } else {
          "You're confirmed for {@my_count.with_noun("job", "jobs")}."
        }
      </p>
    </hgroup>
    <a class="button primary" href="/jobs/new"><Icon name={icons.plus}/>"List a job"</a>
  </header>
  <div class="with-aside">
    <div class="stack board">
      if @home.is_organizer and not @home.is_set_up {
        <div class="alert primary">
          <p>
            "To get started, " <a href="/account">"say what you're called"</a> ". Then "
            <a href="/people">"set the household's time zone and invite your housemates"</a> "."
          </p>
        </div>
      } else if not @has_times {
        <div class="alert primary">
          <p>"You can't be in a crew until you " <a href="/times">"say when you're free"</a> "."</p>
        </div>
      }
      if @cards.is_empty() {
        <NoJobs/>
      } else {
        <Stages home={@home} calendar={@calendar} cards={@cards}/>
      }
    </div>
    <Standings standings={@everyone}/>
  </div>
}

view Stages(home: Home, calendar: Calendar, cards: List<Card>) {
  <Group
    id="confirmed"
    title="Confirmed"
    hint="Anyone in the crew can mark it done."
    home={home}
    calendar={calendar}
    cards={cards.filter(it => it.stage is :confirmed(_))}
  />
  <Group
    id="suggested"
    title={if home.is_organizer { "Ready to confirm" } else { "Ready for an organizer" }}
    hint="The earliest time that works, with whoever has helped least."
    home={home}
    calendar={calendar}
    cards={cards.filter(it => it.stage is :suggested(_))}
  />
  <Group
    id="waiting"
    title={Holdup.hands.title}
    hint="These get a time as soon as enough people are free."
    home={home}
    calendar={calendar}
    cards={held_up(cards, :hands)}
  />
  <Group
    id="next-in-line"
    title={Holdup.other_jobs.title}
    hint="These can't have a time until the jobs before them are confirmed."
    home={home}
    calendar={calendar}
    cards={held_up(cards, :other_jobs)}
  />
  <Group
    id="too-late"
    title={Holdup.too_late.title}
    hint="These stay on the list until they're edited or removed."
    home={home}
    calendar={calendar}
    cards={held_up(cards, :too_late)}
  />
}

fn held_up(cards: [Card], holdup: Holdup) -> List<Card> {
  cards.filter(card => card.stage is :waiting(it) and job_words.holdup(it.obstacle) == holdup)
}

view Group(title: Str, hint: Str, home: Home, calendar: Calendar, cards: List<Card>, ...section) {
  if cards.is_empty() { return }

  <section class="stack" ...>
    <hgroup>
      <h2>"{title} " <span class="badge">"{cards.size}"</span></h2>
      <p>{hint}</p>
    </hgroup>
    for card in cards {
      <JobCard home={home} calendar={calendar} card={card} rivals={rivals_of(card, cards)}/>
    }
  </section>
}

fn rivals_of(card: Card, cards: [Card]) -> List<Text> {
  :suggested(wanted) = card.stage else return []
  var titles = List<Text>()
  for other in cards {
    if other.id != card.id and other.stage is :suggested(theirs) and theirs.clashes_with(wanted) {
      titles.push(other.details.title)
    }
  }

  titles
}

view NoJobs() {
  <div class="empty">
    <img src="/sofa.svg" alt="" width="280" height="140"/>
    <h2>"Nothing needs doing"</h2>
    <p>"Got a sofa to move, a mattress to turn or a ladder that needs holding? List it here."</p>
  </div>
}
