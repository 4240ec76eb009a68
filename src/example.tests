// The site that most tests use, which is the one in README.md, and ways to set up a board on it and
// send it commands, with no server.
import json
import ./board { Board }
import ./clearance { Clearance }
import ./commands
import ./facts { Dog, Facts, Pair }
import ./site { Name, Plan, Site, SpaceId }

pub const site_file: [u8] = embed "../site.json"

pub fn plan() -> Plan {
  json.decode<Plan>(site_file) catch e { panic("site.json: {e}") }
}

// The same, with room for four dogs in the hall and the lobby.
pub fn wide_plan() -> Plan {
  var wide = plan()
  for edit passage in wide.passages {
    if passage.name is "hall" | "lobby" { passage.capacity = 4 }
  }

  wide
}

pub fn site(layout: Plan = plan()) -> Site {
  Site(layout) catch e { panic("site.json: {e}") }
}

pub fn at(name: Str) -> SpaceId { site().find(name) else panic("no such space") }

fn name_of(text: Str) -> Name { Name.of(text) else panic("not a name") }

// Each dog and handler is given with its space. All of the dogs are social.
pub fn board_with(
  dogs: [(Str, Str)],
  handlers: [(Str, Str)],
  layout: Plan = plan(),
  foes: [(Str, Str)] = [],
) -> Board {
  var facts = Facts {}
  for (dog, space) in dogs {
    facts.dogs[name_of(dog)] = Dog { space: at(space), is_solo: false }
  }

  for (handler, space) in handlers { facts.handlers[name_of(handler)] = at(space) }

  var pairs = Set<Pair>()
  for (one, other) in foes {
    names = [name_of(one), name_of(other)].sorted()
    pairs.add((names[0], names[1]))
  }

  facts.apart = Frozen.of(pairs)
  Board(site(layout), facts)
}

// On the wide site, Ann is with a, b and c, which is one dog more than she may watch in the meadow.
pub fn trio_in(space: Str, other_dogs: [(Str, Str)], other_handlers: [(Str, Str)]) -> Board {
  dogs = other_dogs + [("a", space), ("b", space), ("c", space)]
  board_with(dogs, other_handlers + [("ann", space)], wide_plan())
}

// `path` is the names of the spaces, from first to last.
pub fn clearance_for(handler: Name, dogs: [Name], path: Str) -> Clearance {
  Clearance(handler, dogs, path.words().map(at))
}

// Returns the updates that a command causes, or its refusal.
pub fn send(edit board: Board, sender: Name, line: Str) -> Text {
  match commands.run(board, sender, line) {
    :done(after, changes) => {
      board = after
      changes
    }
    :refused(reason, details) => "{details}ERR {reason.name}\n"
  }
}

pub fn is_refusal(answer: Str) -> Bool { answer.contains("ERR") }

pub fn send_all(edit board: Board, sender: Name, lines: [Str]) {
  for line in lines { expect not is_refusal(send(edit board, sender, line)) }
}
