// The household itself: its name, its time zone and who lives in it.
import calls { Edit }
import tzdata
import zone { Zone }
import server/backend { Now, Staff, User }
import ../share/span { Minute, minute_of }
import ./access { Viewer }
import ./schedule_spec
import ./state { State }

pub type Name = state.Name

pub data Housemate { key id: Text, name: Name }
pub data Settings { name: Name, zone: Text }

// What most screens need to know, besides their own rows. Those have only ids, and this has the
// names.
pub data Home {
  settings: Settings,
  is_set_up: Bool,
  zone_rules: List<u8>,  // as a TZif file, since a device's rules for that zone may differ
  now: Minute,           // by the server's clock, since a device's may be wrong
  me: Housemate,
  is_organizer: Bool,
  housemates: List<Housemate>,
  former_housemates: List<Housemate>,
}

pub fn settings_of(db: State) -> Settings {
  saved = db.household else return Settings { name: "Our home", zone: "UTC" }
  Settings { name: saved.name, zone: saved.zone }
}

pub fn zone_of(db: State) -> Zone {
  claim schedule_spec.home_zone(db) is some(home) and identical(home, result)

  tzdata.load(settings_of(db).zone) else panic("only a known zone is saved")
}

pub fn housemate(db: State, viewer: Viewer, id: Str) -> Housemate {
  Housemate { id, name: access.person(db, viewer, id).name }
}

export query home(user: User, db: State, now: Now) -> Home {
  claim if succeeds { db.lives_here(user.id) }

  viewer = access.viewer(db, user)
  everyone = access.people(db, viewer).map(((id, person)) => Housemate { id, name: person.name })
  Home {
    settings: settings_of(db),
    is_set_up: db.household is not none,
    zone_rules: tzdata.tzif(settings_of(db).zone) else panic("only a known zone is saved"),
    now: minute_of(now),
    me: housemate(db, viewer, viewer.id),
    is_organizer: viewer.is_organizer,
    housemates: everyone.filter(person => db.lives_here(person.id)),
    former_housemates: everyone.filter(person => not db.lives_here(person.id)),
  }
}

// The sign-in screen uses this to say how a new server gets its first account.
export query is_empty(_user: User?, db: State) -> Bool by anyone { db.people.size() == 0 }

export query zones(_staff: Staff, _db: State) -> List<Text> { tzdata.names() }

export mutation configure(_staff: Staff, edit db: State, change: Edit<Settings>) -> Settings {
  settings = change.over(settings_of(db))
  if tzdata.load(settings.zone) is none {
    fail calls.invalid("Choose a time zone from the list.", field: "zone")
  }

  db.household = state.Household { name: settings.name, zone: settings.zone }
  settings
}
