// The forms for a person's name and for the household's settings.
import editing { Draft }
import locale
import widgets/toasts
import ../../src/account
import ../../src/household { Home }
import ./layout { Field }

pub view NameForm(home: Home) {
  var draft = Draft.of(home.me.name)

  <form
    class="card"
    edits={edit @draft}
    key={home.me.id}
    on.submit={
      await Server.account.rename(form)
      toasts.show("Your name is saved.", kind: :success)
    }
  >
    <hgroup><h2>"Name"</h2><p>"This is how your housemates see you."</p></hgroup>
    <Field label="Your name" value={edit @draft} required/>
    <footer><button>"Save your name"</button></footer>
  </form>
}

pub view HouseholdForm(home: Home, zones: List<Text>) {
  var draft = Draft.of(home.settings).preset((edit new) => {
    if not home.is_set_up and locale.zone_name() is some(zone) and zones.has(zone) {
      new.zone.set(zone)
    }
  })

  <form
    class="card"
    edits={edit @draft}
    key={1}
    on.submit={
      await Server.household.configure(form)
      toasts.show("The household is saved.", kind: :success)
    }
  >
    <hgroup>
      <h2>"Name and time zone"</h2>
      <p>"Everyone sees the time at home, even while they're away."</p>
    </hgroup>
    <Field label="Household's name" value={edit @draft.name} required/>
    <label>
      "Time zone"
      <select value={edit @draft.zone}>
        for zone in zones { <option value={zone}>{zone.replace("_", " ")}</option> }
      </select>
    </label>
    <footer><button>"Save the household"</button></footer>
  </form>
}
