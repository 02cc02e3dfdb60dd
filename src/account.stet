// Signing in, and a person's own account.
import calls { Edit }
import unicode
import server/backend { Password, Session, Tx, User }
import ./access
import ./state { database, Person, State }

pub type Name = state.Name

export mutation sign_in(edit session: Session, email: Text, password: Password) by anyone {
  safe to repeat

  backend.sign_in(edit session, email, password, database)
}

export mutation change_password(
  edit session: Session,
  user: User,
  old_password: Password,
  new_password: Password,
) {
  backend.change_password(edit session, user, old_password, new_password, database, (_, _) => {})
}

export mutation rename(edit db: State, edit tx: Tx, name: Edit<Name>) -> Name {
  writer = access.writer(db, tx)
  person = access.person(db, writer, writer.id)
  new_name = name.over(person.name)
  check_name_is_free(db, writer.id, new_name)
  db.people.put(writer.id, Person { ..person, name: new_name })
  new_name
}

// A crew is shown by its members' names, so two housemates can't share one.
pub fn check_name_is_free(db: State, person_id: Str, name: Str) {
  if namesake(db, person_id, name) is some(other) {
    fail calls.invalid("Someone here is already called {other.name}.", field: "name")
  }
}

// Returns someone else who lives here and has this name.
pub fn namesake(db: State, person_id: Str, name: Str) -> Person? {
  claim if result is none {
    every id: Text {
      if id != person_id and db.people.row(id) is some(other) and not other.has_moved_out {
        name_key(other.name) != name_key(name)
      }
    }
  }

  key = name_key(name)
  for (id, other) in db.people.all().to_list() {
    if id != person_id and not other.has_moved_out and name_key(other.name) == key { return other }
  }

  none
}

// Two names are the same if they differ only in case, or in what a page doesn't draw.
pub fn name_key(name: Str) -> Text {
  visible = unicode.split_where(name, unicode.is_default_ignorable).join("")
  unicode.name_key(unicode.words(visible).join(" "))
}
