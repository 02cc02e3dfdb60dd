// The first screen, which has every job that isn't done.
import ../../src/jobs
import ./layout { Shell }

view BoardScreen() at "/" in Shell {
  live listed = await Server.jobs.list()

  <header>
    <h1>"Jobs"</h1>
  </header>
  <ul class="list">
    for i, details in @listed key i { <li>{details.title}</li> }
  </ul>
}
