// Shows people, given their ids.
import avatar { Avatar }
import locale
import ../../src/household { Home }

// A row can arrive a moment before the name of someone who has just been invited.
pub fn name_of(home: Home, id: Str) -> Text {
  (home.housemates + home.former_housemates).first_where(it => it.id == id)?.name else "Someone"
}

pub fn names_of(home: Home, ids: [Text]) -> Text { locale.list(ids.map(id => name_of(home, id))) }

pub view Person(name: Str) {
  <span class="person"><Avatar name={name}/><span class="name">{name}</span></span>
}

pub view Crew(home: Home, ids: List<Text>) {
  <div class="crew" role="group" aria-label="Crew">
    for id in ids { <Person name={name_of(home, id)}/> }
  </div>
}
