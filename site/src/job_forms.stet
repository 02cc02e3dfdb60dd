// The screens for listing a job and for editing one.
import editing { Draft }
import router
import ../../share/job { Details }
import ../../src/household { Housemate }
import ../../src/jobs
import ./layout { Field, Shell }
import ./names { Person }

view NewJobScreen() at "/jobs/new" in Shell {
  live home = await Server.household.home()
  var draft = Draft<Details>.blank()

  <title>"List a job"</title>
  <form
    class="card job-form"
    edits={edit @draft}
    key={1}
    on.submit={
      id = await Server.jobs.add(form)
      form.reset()
      router.replace("/jobs/{id}")
    }
  >
    <h1>"List a job"</h1>
    <JobFields details={edit @draft} choices={@home.housemates}/>
    <footer>
      <button class="primary">"List the job"</button>
      <button type="button" on.click={router.return_to("/")}>"Cancel"</button>
    </footer>
  </form>
}

view EditJobScreen(id: Text) at "/jobs/{id}/edit" in Shell {
  live editable = await Server.jobs.to_edit(id)
  var draft = Draft.of(@editable.details)

  <title>"Edit a job"</title>
  <form
    class="card job-form"
    edits={edit @draft}
    key={id}
    on.submit={
      await Server.jobs.update(id, form)
      router.return_to("/jobs/{id}")
    }
  >
    <h1>"Edit a job"</h1>
    <JobFields details={edit @draft} choices={@editable.choices}/>
    <footer>
      <button class="primary">"Save"</button>
      <button type="button" on.click={router.return_to("/jobs/{id}")}>"Cancel"</button>
    </footer>
  </form>
}

view JobFields(edit details: Draft<Details>, choices: List<Housemate>) {
  <Field
    label="What needs doing?"
    placeholder="Move the sofa"
    value={edit @details.title}
    required
    autofocus
  />
  <div class="pair">
    <Field label="Minutes it takes" type="number" value={edit @details.minutes} required/>
    <Field label="People it takes" type="number" value={edit @details.crew_size} required/>
  </div>
  <fieldset>
    <legend>"Must anyone be there?"</legend>
    <div class="choices">
      for person in choices {
        <label>
          <input
            type="checkbox"
            aria-label={person.name}
            value={person.id}
            checked={edit @details.required}
          />
          <Person name={person.name}/>
        </label>
      }
    </div>
    <small>
      "They count toward the people it takes. Other places go to whoever has helped least."
    </small>
  </fieldset>
  <div>
    <label>
      "Notes for the crew"
      <textarea
        rows="3"
        placeholder="The legs come off. Bring gloves."
        value={edit @details.note}
      ></textarea>
    </label>
  </div>
}
