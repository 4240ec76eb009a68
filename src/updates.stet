// The lines that tell a handheld what to show.
import ./board { Board }
import ./clearance { Clearance, Ending, Obstacle }
import ./facts { Facts }
import ./safety
import ./site { Name, Site }

// The whole board, for a handheld that has just signed in or has fallen behind. It's built in one
// piece, so it takes no more memory than `room` if it fits in that.
pub fn whole_board(board: Board, room: Int = 0) -> Text {
  claim never panics

  site = board.site.value
  var lines = ""
  lines.reserve(room)
  lines.add("BOARD\n")
  add_site_map(edit lines, site)
  add_news(edit lines, site, Facts {}, board.facts)
  add_new_routes(edit lines, board, [])
  lines.add("READY\n")
  lines
}

// No less than the size of `whole_board`, and much quicker to work out.
pub fn max_whole_board_size(board: Board) -> Int {
  word = 33  // The longest name, and a space.
  site = board.site.value
  facts = board.facts
  lines = 2
    + site.spaces.size
    + site.gates.size
    + facts.dogs.size
    + facts.handlers.size
    + facts.apart.size
    + board.clearances.size
  gates_on_routes = board.clearances.sum(clearance => clearance.through.size + 1)
  further_dogs = board.clearances.sum(clearance => max(clearance.dogs.size - 1, 0))
  lines * ("ROUTE ".size + 3 * word) + (gates_on_routes * 2 + further_dogs) * word
}

// What one command changed. The endings come first, since they're what tells a handler to stop.
pub fn between(before: Board, after: Board, endings: [Ending]) -> Text {
  proved require every ending in endings {
    if ending.reason is :blocked(obstacle) {
      safety.is_obstacle_on_site(after.site.value, obstacle)
    }
  }

  claim never panics

  site = after.site.value
  var lines = ""
  for ending in endings { lines.add(ending_line(site, ending)) }

  add_news(edit lines, site, before.facts, after.facts)
  add_new_routes(edit lines, after, before.clearances)
  lines
}

fn add_site_map(edit lines: Text, site: Site) {
  for space in site.spaces {
    kind: Text = match space.kind {
      :kennel => "kennel {space.capacity}"
      :passage => "passage {space.capacity}"
      :yard(dogs_per_handler) => "yard {space.capacity} {dogs_per_handler}"
      :outside => continue
    }

    lines.add("SPACE {space.name} {kind}\n")
  }

  for name, gate in site.gates {
    lines.add("GATE {name} {site.name_of(gate.one_side)} {site.name_of(gate.other_side)}\n")
  }
}

fn add_news(edit lines: Text, site: Site, before: Facts, after: Facts) {
  for name, _ in before.dogs {
    if not after.dogs.has(name) { lines.add("HOME {name}\n") }
  }

  for name, dog in after.dogs {
    if before.dogs.get(name) == dog { continue }
    lines.add(
      "DOG {name} {site.name_of(dog.space)} {if dog.is_solo { "solo" } else { "social" }}\n"
    )
  }

  for name, space in after.handlers {
    if before.handlers.get(name) != space { lines.add("STAFF {name} {site.name_of(space)}\n") }
  }

  for pair in before.apart {
    if not after.apart.has(pair) { lines.add("ALLOW {pair.0} {pair.1}\n") }
  }

  for pair in after.apart {
    if not before.apart.has(pair) { lines.add("APART {pair.0} {pair.1}\n") }
  }
}

fn add_new_routes(edit lines: Text, board: Board, known: [Clearance]) {
  for clearance in board.clearances {
    if not known.has(clearance) { lines.add(route_line(board.site.value, clearance)) }
  }
}

fn route_line(site: Site, clearance: Clearance) -> Text {
  proved require safety.can_be_walked(site, clearance)
  claim never panics

  dogs: Text = if clearance.dogs.is_empty() { "-" } else { clearance.dogs.join(",") }
  var line = "ROUTE {clearance.handler} {dogs} {site.name_of(clearance.from)}"
  path = clearance.path()
  for i in 1..path.size {
    gate = site.gate_between(path[i - 1], path[i]) else panic("a route follows the gates")
    line.add(" {gate} {site.name_of(path[i])}")
  }

  line + "\n"
}

fn ending_line(site: Site, ending: Ending) -> Text {
  reason: Text = match ending.reason {
    :arrived => return "ARRIVED {ending.handler}\n"
    :off_route => "off_route"
    :separated => "separated"
    :foes => "foes"
    :joined => "joined"
    :blocked(obstacle) => "blocked {site.name_of(obstacle.space())} {problem_words(obstacle)}"
    :called_off(by) => "by {by}"
  }

  "CANCELED {ending.handler} {reason}\n"
}

// ## Obstacles

// The FIRST lines before "ERR blocked" stop after the one that brings them to this size or more.
const enough_first_bytes = 65_536

// So a refusal never names more obstacles than this.
pub const max_first_lines = enough_first_bytes.ceil_div(shortest_first_line().size)

fn shortest_first_line() -> Text {
  var line = ""
  add_first_line(edit line, "a", :full(site.outside, 1), [])
  line
}

// What must move before a route can be cleared.
pub fn must_move_first(board: Board, obstacles: [Obstacle]) -> Text {
  proved require every obstacle in obstacles {
    safety.is_obstacle_on_site(board.site.value, obstacle)
  }

  claim never panics

  var lines = ""
  for obstacle in obstacles {
    crowd: List<Name> = if obstacle is :full(space, _) { board.dogs_using(space) } else { [] }
    add_first_line(edit lines, board.site.name_of(obstacle.space()), obstacle, crowd)
    if lines.size >= enough_first_bytes { break }
  }

  lines
}

// `crowd` is the dogs that could make room, if the space is full.
fn add_first_line(edit lines: Text, space_name: Str, obstacle: Obstacle, crowd: [Name]) {
  lines.add("FIRST {space_name} {problem_words(obstacle)}")
  for dog in crowd { lines.add(" {dog}") }
  lines.add("\n")
}

fn problem_words(obstacle: Obstacle) -> Text {
  match obstacle {
    :foe_inside(_, dog) => "foe_inside {dog}"
    :foe_coming(_, dog) => "foe_coming {dog}"
    :full(_, excess) => "full {excess}"
    :understaffed(_, missing) => "understaffed {missing}"
  }
}
