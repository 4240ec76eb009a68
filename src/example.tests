// The site that most tests use, which is the one in README.md, and ways to set up a board on it.
import json
import ./board { Board }
import ./clearance { Clearance }
import ./facts { Dog, Facts }
import ./site { Name, Plan, Site, SpaceId }

pub const site_file: [u8] = embed "../site.json"

pub fn plan() -> Plan {
  json.decode<Plan>(site_file) catch e { panic("site.json: {e}") }
}

// The same, with room for four dogs in the hall and the lobby.
pub fn wide_plan() -> Plan {
  var wide = plan()
  for edit passage in wide.passages {
    if passage.name is "hall" | "lobby" { passage.capacity = 4 }
  }

  wide
}

pub fn site(layout: Plan = plan()) -> Site {
  Site(layout) catch e { panic("site.json: {e}") }
}

pub fn at(name: Str) -> SpaceId { site().find(name) else panic("no such space") }

fn name_of(text: Str) -> Name { Name.of(text) else panic("not a name") }

// The dogs may mix, except that Rex and Bo must stay apart.
pub fn board_with(dogs: [(Str, Str)], handlers: [(Str, Str)], layout: Plan = plan()) -> Board {
  var facts = Facts { apart: Set.of([("bo", "rex")]) }
  for (dog, space) in dogs {
    facts.dogs[name_of(dog)] = Dog { space: at(space), is_solo: false }
  }

  for (handler, space) in handlers { facts.handlers[name_of(handler)] = at(space) }

  Board(site(layout), facts)
}

// `path` is the names of the spaces, from first to last.
pub fn route(handler: Name, dogs: [Name], path: Str) -> Clearance {
  Clearance(handler, dogs, path.words().map(at))
}
