// The screens for listing a job and for editing one.
import editing { Draft }
import router
import text_search
import widgets/combobox
import ../../share/job { Details, max_earlier_jobs }
import ../../share/limits { Dates, Hours, Weekday }
import ../../src/household { Home }
import ../../src/jobs
import ./layout { Field, Shell }
import ./names { Person }

view NewJobScreen() at "/jobs/new" in Shell {
  live home = await Server.household.home()
  var draft = Draft<Details>.blank()

  <title>"List a job"</title>
  <form
    class="card job-form"
    edits={edit @draft}
    key={1}
    on.submit={
      id = await Server.jobs.add(form)
      form.reset()
      router.replace("/jobs/{id}")
    }
  >
    <h1>"List a job"</h1>
    <JobFields details={edit @draft} home={@home}/>
    <footer>
      <button class="primary">"List the job"</button>
      <button type="button" on.click={router.return_to("/")}>"Cancel"</button>
    </footer>
  </form>
}

view EditJobScreen(id: Text) at "/jobs/{id}/edit" in Shell {
  live home = await Server.household.home()
  live saved = await Server.jobs.to_edit(id)
  var draft = Draft.of(@saved)

  <title>"Edit a job"</title>
  <form
    class="card job-form"
    edits={edit @draft}
    key={id}
    on.submit={
      await Server.jobs.update(id, form)
      router.return_to("/jobs/{id}")
    }
  >
    <h1>"Edit a job"</h1>
    <JobFields details={edit @draft} home={@home} own_id={id}/>
    <footer>
      <button class="primary">"Save"</button>
      <button type="button" on.click={router.return_to("/jobs/{id}")}>"Cancel"</button>
    </footer>
  </form>
}

view JobFields(edit details: Draft<Details>, home: Home, own_id: Text? = none) {
  // Someone who has moved out keeps their box until it's unticked.
  live leavers = home.former_housemates.filter(it => @details.required.value()?.has(it.id) == true)

  <Field
    label="What needs doing?"
    placeholder="Move the sofa"
    value={edit @details.title}
    required
    autofocus
  />
  <div class="pair">
    <Field label="Minutes it takes" type="number" value={edit @details.minutes} required/>
    <Field label="People it takes" type="number" value={edit @details.crew_size} required/>
  </div>
  <fieldset>
    <legend>"Must anyone be there?"</legend>
    <div class="choices" tabindex="-1">
      for person in home.housemates + @leavers {
        <label>
          <input
            type="checkbox"
            aria-label={person.name}
            value={person.id}
            checked={edit @details.required}
          />
          <Person name={person.name}/>
        </label>
      }
    </div>
    <small>
      "They count toward the people it takes. Other places go to whoever has helped least."
    </small>
  </fieldset>
  <div>
    <label>
      "Notes for the crew"
      <textarea
        rows="3"
        placeholder="The legs come off. Bring gloves."
        value={edit @details.note}
      ></textarea>
    </label>
  </div>
  <LimitFields details={edit @details} home={home} own_id={own_id}/>
}

// Most jobs have no limits, so these start folded away.
view LimitFields(edit details: Draft<Details>, home: Home, own_id: Text?) {
  var search = ""
  live listed = Server.jobs.names()
  live others = (@listed else [])
    .filter(job => job.id != own_id)
    .map(job => combobox.Option { value: job.id, label: job.title })
  live earlier = @others.filter(job => @details.after.value()?.has(job.value) == true)
  live has_limits = @details.dates.value() != Dates {}
    or @details.hours.value() != Hours {}
    or not @earlier.is_empty()
  var has_had_limits = @has_limits

  // A reload, or someone else's edit, can bring one. Clearing the last doesn't fold them again.
  task unfold {
    run while @has_limits

    @has_had_limits = true
  }

  <details open={@has_had_limits}>
    <summary>"Limit when it can be done"</summary>
    <div class="stack">
      <fieldset form-part={edit @details.dates}>
        <legend>"Dates"</legend>
        <div class="pair">
          <Field label="First day" type="date" value={edit @details.dates.first}/>
          <Field label="Last day" type="date" value={edit @details.dates.last}/>
        </div>
      </fieldset>
      <fieldset form-part={edit @details.hours}>
        <legend>"Hours"</legend>
        <div class="weekdays">
          for day in Weekday.all {
            <label>
              <input
                type="checkbox"
                aria-label={day.label}
                value={day.name}
                checked={edit @details.hours.days}
              />
              {day.label.first_bytes(3)}
            </label>
          }
        </div>
        <div class="pair">
          <Field label="From" type="time" value={edit @details.hours.from}/>
          <Field label="Until" type="time" value={edit @details.hours.until}/>
        </div>
        <small>
          "With no day ticked, any will do. Leave “Until” blank for midnight."
          if not home.is_set_up { " These are in UTC until the household's time zone is set." }
        </small>
      </fieldset>
      <fieldset form-part={edit @details.after}>
        <legend>"After other jobs"</legend>
        <combobox.MultiSelect
          aria-label="Comes after"
          placeholder="Choose a job"
          chosen={@earlier}
          options={@others.filter(job => text_search.contains(job.label, @search))}
          no_options="No other job matches."
          on.search={@search = value}
          on.change={@details.after.set(value.map(job => job.value))}
        />
        <small>"Up to {max_earlier_jobs}. It gets a time once they're all confirmed."</small>
      </fieldset>
    </div>
  </details>
}
