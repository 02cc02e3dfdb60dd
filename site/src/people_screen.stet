// The organizer's list of accounts. For anyone else the query is refused, and they get the error
// page.
import icons { Icon }
import extra/data_table
import widgets/dialog
import widgets/menus { Menu, MenuItem }
import widgets/toasts
import ../../src/people { Account }
import ./job_words
import ./layout { Field, Shell }
import ./names { Person }
import ./settings_forms { HouseholdForm }
import ../../src/household

view PeopleScreen() at "/people" in Shell {
  live accounts = await Server.people.list()
  live home = await Server.household.home()
  live zones = await Server.household.zones()

  <title>"Household"</title>
  <hgroup>
    <h1>"Household"</h1>
    <p>"Organizers confirm crews and look after this page. Any of them can demote another."</p>
  </hgroup>
  <div class="card"><AccountTable accounts={@accounts}/></div>
  <div class="columns">
    <InviteForm/>
    <HouseholdForm home={@home} zones={@zones}/>
  </div>
}

view AccountTable(accounts: List<Account>) {
  live columns = [
    data_table.column("name", "Name"),
    data_table.column("email", "Email"),
    data_table.column("role", "Role"),
    data_table.actions_column("Changes"),
  ]
  live table = data_table.table(accounts, account => account.id, @columns, is_paged: false)

  <data_table.Table table={@table} label="People">
    view cell(account, field) {
      match field {
        "name" => <Person name={account.name}/>
        "email" => "{account.email}"
        "role" => <RoleBadge account={account}/>
        else => if not account.is_mine { <AccountMenu account={account}/> }
      }
    }
  </data_table.Table>
}

view RoleBadge(account: Account) {
  match (account.status, account.role) {
    (:invited, _) => <span class="badge warning">"Invited"</span>
    (:moved_out, _) => <span class="badge">"Moved out"</span>
    (_, :organizer) => <span class="badge primary">"Organizer"</span>
    (_, :housemate) => <span class="badge success">"Housemate"</span>
  }
}

view AccountMenu(account: Account) {
  action move_out() {
    skip if running

    going = await Server.people.going_too(account.id)
    outcome = "They'll be signed out, and the crews that they're in will be called off."
    detail = job_words.with_going(outcome, going)
    question = "Move {account.name} out?"
    if await dialog.confirm(question, detail: detail, accept: "Move out", is_destructive: true) {
      await Server.people.move_out(account.id, going.map(job => job.id))
    }
  }

  action invite_again() {
    skip if running

    await Server.people.invite(account.name, account.email)
    toasts.show("A new link is on its way to {account.email}.", kind: :success)
  }

  <Menu aria-label="Change {account.name}" class="ghost icon">
    view label() { <Icon name={icons.ellipsis}/> }
    match account.status {
      :invited => {
        <MenuItem on.click={invite_again()}>"Send a new link"</MenuItem>
        <MenuItem on.click={Server.people.withdraw(account.id)}>"Withdraw the invitation"</MenuItem>
      }
      :living_here => {
        if account.role is :organizer {
          <MenuItem on.click={Server.people.set_role(account.id, :housemate)}>
            "Make a housemate"
          </MenuItem>
        } else {
          <MenuItem on.click={Server.people.set_role(account.id, :organizer)}>
            "Make an organizer"
          </MenuItem>
        }
        <MenuItem on.click={move_out()}>"Move out…"</MenuItem>
      }
      :moved_out => <MenuItem on.click={Server.people.move_back_in(account.id)}>
        "Move back in"
      </MenuItem>
    }
  </Menu>
}

view InviteForm() {
  <form
    class="card"
    on.submit={
      await Server.people.invite(form)
      form.reset()
      toasts.show("The invitation is on its way.", kind: :success)
    }
  >
    <hgroup>
      <h2>"Invite a housemate"</h2>
      <p>"They get a link by email, and choose their own password."</p>
    </hgroup>
    <Field label="Their name" name="name" required autocomplete="off"/>
    <Field label="Their email" name="email" type="email" required autocomplete="off"/>
    <footer><button class="primary">"Send the invitation"</button></footer>
  </form>
}
