// A bar for how much each housemate has helped.
import ../../src/history { Standing }
import ./calendar { length }
import ./names { Person }

pub view Standings(standings: List<Standing>) {
  live most = standings.map(it => it.minutes_done + it.minutes_booked).max() else 0

  <aside class="card stack" id="standings">
    <hgroup>
      <h2>"Whose turn is it?"</h2>
      <p>"Of those who are free, whoever has helped least is picked first."</p>
    </hgroup>
    <ol>
      for standing in standings key standing.person.id { <Row standing={standing} most={@most}/> }
    </ol>
    <div class="legend" aria-hidden="true">
      <span><i class="done"></i>"Done"</span>
      <span><i class="booked"></i>"Confirmed"</span>
    </div>
  </aside>
}

view Row(standing: Standing, most: Int) {
  (done, booked) = (standing.minutes_done, standing.minutes_booked)

  <li>
    <Person name={standing.person.name}/>
    <small>{length(done + booked)}</small>
    <div class="bar" role="img" aria-label="{length(done)} done, {length(booked)} confirmed">
      <div class="done" style.width="{percent(done, most)}%"></div>
      <div class="booked" style.width="{percent(booked, most)}%"></div>
    </div>
  </li>
}

fn percent(part: Int, whole: Int) -> F64 { 100.0 * F64(part) / F64(max(whole, 1)) }
