// What organizers do to other people's accounts. Nobody can change their own, so an organizer is
// always left.
//
// Nothing here sets a password or an address, since whoever can do that can sign in as anyone.
// People choose their own passwords, by a link that's mailed to them.
import calls
import fields
import server/backend { After, Now, Staff, Tx }
import server/members
import server/password_reset
import ../share/job { max_housemates }
import ../share/span { minute_of }
import ./access
import ./account
import ./account_mail
import ./falling_through { Question }
import ./order { JobName }
import ./roles { Role }
import ./state { database, Person, State }

pub type Name = state.Name

// If the role went to whoever came first, a stranger could take over a new server. If no organizer
// can sign in, a new ADMIN_EMAIL adds another, even to a household that's full.
pub fn add_first_organizer() {
  members.add_admin_from_env_with(
    "ADMIN_EMAIL",
    "ADMIN_PASSWORD",
    database,
    Role.organizer.rank(),
    (draft, added) => {
      if not roles.is_organizer(draft.tx.role) {
        panic("this change has the rank that's given above")
      }

      name = spare_name(draft.state, added.id)
      draft.state.people.insert(added.id, Person { name })
    },
  )
}

fn spare_name(db: State, id: Str) -> Name {
  var name: Name = "Organizer", number = 1
  while account.namesake(db, id, name) is not none {
    number += 1
    name = "Organizer {number}"
  }

  name
}

pub type Status = invited | living_here | moved_out

pub data Account {
  key id: Text,
  name: Name,
  email: Text,
  role: Role,
  status: Status,
  is_mine: Bool,
}

pub Account is fields.Fields

export query list(staff: Staff) -> List<Account> {
  database.members().list().items.map(member => Account {
    id: member.id,
    name: database.state().people.get(member.id)?.name else panic("every account has a name"),
    email: member.name,
    role: if roles.is_organizer(member.role) { :organizer } else { :housemate },
    status: status_of(member.disabled, member.invited),
    is_mine: member.id == staff.id,
  })
}

table status_of(is_disabled: Bool, is_invited: Bool) -> Status {
  true  | _     => :moved_out
  false | true  => :invited
  false | false => :living_here
}

// Adds a housemate, and mails them a link. Until they've used it, inviting them again by that name
// sends a new one. Checking the mail settings needs a port, which a transaction can't use. So this
// returns `After`, and Invitation's `save` is the transaction.
export mutation invite(_: Staff, name: Name, email: Text) -> After<Invitation, ()> {
  account_mail.check_can_send()
  After(Invitation { name, email })
}

data Invitation { name: Name, email: Text }

Invitation is backend.Change {
  fn save(self, staff: Staff, edit db: State, edit tx: Tx) {
    // It never changes who someone is, or whom a job requires.
    claim every id: Text {
      if (old db).people.row(id) is some(person) { db.people.row(id) == person }
    }

    claim identical(db, State { ..old db, people: db.people })

    member = password_reset.invite(edit tx, @email, members.as_staff(staff), database)
    invitee = db.people.get(member.id) else return record_arrival(edit db, member.id, @name)
    if invitee.has_moved_out {
      panic("an account that's disabled or removed can't be invited again")
    }

    // Failing undoes the new link, so their first still works.
    if account.name_key(invitee.name) != account.name_key(@name) {
      fail calls.invalid("{invitee.name} has already been invited at this address.", field: "email")
    }
  }
}

// Removes the account of someone who hasn't accepted, which ends their link and frees their
// address.
export mutation withdraw(staff: Staff, edit db: State, edit tx: Tx, id: Text) {
  members.withdraw_invitation(edit tx, id, members.as_staff(staff), database)
  record_departure(edit db, edit tx, id, :not_asked)
}

export mutation set_role(staff: Staff, edit _db: State, edit tx: Tx, id: Text, role: Role) {
  members.set_role(edit tx, id, role.rank(), members.as_staff(staff), database)
}

// The jobs that come after this person's, and would lose their crews if they moved out.
export query going_too(staff: Staff, db: State, now: Now, id: Text) -> List<JobName> {
  claim if succeeds { db.lives_here(staff.id) }

  fallen = falling_through.jobs_due_for(db, id, minute_of(now))
  falling_through.going_with(db, access.organizer(db, staff), fallen, minute_of(now))
}

// They're signed out, and can't sign in again.
export mutation move_out(
  staff: Staff,
  edit db: State,
  edit tx: Tx,
  id: Text,
  named: List<Text> = [],
) {
  members.disable(edit tx, id, members.as_staff(staff), database)
  record_departure(edit db, edit tx, id, :naming(named))
}

// Their role and free times are cleared now, and not as they leave, so that this covers everyone
// who has ever moved out.
export mutation move_back_in(staff: Staff, edit db: State, edit tx: Tx, id: Text) {
  claim if (old db).lives_here(id) { identical(db, old db) and identical(tx, old tx) }

  person = access.person(db, access.writer(db, tx), id)
  if not person.has_moved_out { return }

  members.enable(edit tx, id, members.as_staff(staff), database)
  members.set_role(edit tx, id, Role.housemate.rank(), members.as_staff(staff), database)

  // If the clock has been set back, a crew that had ended when they left may be due again.
  falling_through.release_leaver(edit db, edit tx, id, :not_asked)
  db.free_times.remove(id)
  record_arrival(edit db, id, person.name)
}

fn record_arrival(edit db: State, id: Str, name: Name) {
  proved require not db.lives_here(id)

  if db.people.all().keys().count(other => db.lives_here(other)) >= max_housemates {
    fail calls.invalid("A household has up to {max_housemates} people. Move someone out first.")
  }

  account.check_name_is_free(db, id, name)
  db.people.put(id, Person { name })
}

fn record_departure(edit db: State, edit tx: Tx, id: Str, question: Question) {
  person = access.person(db, access.writer(db, tx), id)
  db.people.put(id, Person { ..person, has_moved_out: true })
  falling_through.release_leaver(edit db, edit tx, id, question)
}
