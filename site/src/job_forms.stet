// The screens for listing a job and for editing one.
import editing { Draft }
import router
import ../../share/job { Details }
import ../../src/household { Home }
import ../../src/jobs
import ./layout { Field, Shell }
import ./names { Person }

view NewJobScreen() at "/jobs/new" in Shell {
  live home = await Server.household.home()
  var draft = Draft<Details>.blank()

  <title>"List a job"</title>
  <form
    class="card job-form"
    edits={edit @draft}
    key={1}
    on.submit={
      id = await Server.jobs.add(form)
      form.reset()
      router.replace("/jobs/{id}")
    }
  >
    <h1>"List a job"</h1>
    <JobFields details={edit @draft} home={@home}/>
    <footer>
      <button class="primary">"List the job"</button>
      <button type="button" on.click={router.return_to("/")}>"Cancel"</button>
    </footer>
  </form>
}

view EditJobScreen(id: Text) at "/jobs/{id}/edit" in Shell {
  live home = await Server.household.home()
  live saved = await Server.jobs.to_edit(id)
  var draft = Draft.of(@saved)

  <title>"Edit a job"</title>
  <form
    class="card job-form"
    edits={edit @draft}
    key={id}
    on.submit={
      await Server.jobs.update(id, form)
      router.return_to("/jobs/{id}")
    }
  >
    <h1>"Edit a job"</h1>
    <JobFields details={edit @draft} home={@home}/>
    <footer>
      <button class="primary">"Save"</button>
      <button type="button" on.click={router.return_to("/jobs/{id}")}>"Cancel"</button>
    </footer>
  </form>
}

view JobFields(edit details: Draft<Details>, home: Home) {
  // Someone who has moved out keeps their box until it's unticked.
  live leavers = home.former_housemates.filter(it => @details.required.value()?.has(it.id) == true)

  <Field
    label="What needs doing?"
    placeholder="Move the sofa"
    value={edit @details.title}
    required
    autofocus
  />
  <div class="pair">
    <Field label="Minutes it takes" type="number" value={edit @details.minutes} required/>
    <Field label="People it takes" type="number" value={edit @details.crew_size} required/>
  </div>
  <fieldset>
    <legend>"Must anyone be there?"</legend>
    <div class="choices" tabindex="-1">
      for person in home.housemates + @leavers {
        <label>
          <input
            type="checkbox"
            aria-label={person.name}
            value={person.id}
            checked={edit @details.required}
          />
          <Person name={person.name}/>
        </label>
      }
    </div>
    <small>
      "They count toward the people it takes. Other places go to whoever has helped least."
    </small>
  </fieldset>
  <div>
    <label>
      "Notes for the crew"
      <textarea
        rows="3"
        placeholder="The legs come off. Bring gloves."
        value={edit @details.note}
      ></textarea>
    </label>
  </div>
}
