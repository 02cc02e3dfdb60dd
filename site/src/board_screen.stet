// The first screen, which has every job that isn't done.
import ../../src/jobs
import ./layout { Layout }

view BoardScreen() at "/" in Layout {
  live listed = await Server.jobs.list()

  <header>
    <h1>"Jobs"</h1>
    <button on.click={Server.sign_out("/")}>"Sign out"</button>
  </header>
  <ul class="list">
    for i, details in @listed key i { <li>{details.title}</li> }
  </ul>
}
