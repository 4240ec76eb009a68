// Plays random days at the kennel, and checks every answer against the model.
import random
import ./board { Board }
import ./example { is_refusal }
import ./facts { Facts }
import ./ledger { Ledger }
import ./model { Handheld, Room, Walk, list_of }
import ./site { GatePlan, Name, Plan, RoomPlan, Site, YardPlan }
import ./updates

const handlers: List<Name> = ["ann", "ben", "cat"]
const reliefs: List<Name> = List.filled_by(12, i => "r{i}")
const dogs: List<Text> = ["rex", "bo", "pip", "dot", "max", "ivy"]

type Day {
  board: Board,
  usual_places: List<Text>,
  has_groups: Bool,
  told: Ledger,
  shown: Handheld = Handheld {},
  rng: random.Rng,
  heard: Text = "",  // Every update and refusal so far.
}

fn Day.pick(edit self, choices: [Text]) -> Text { choices[@rng.below(choices.size)] }

// News about a dog matters most while it's being walked, so those are picked more often.
fn Day.pick_dog(edit self) -> Text {
  walked = @shown.walks.values().flat_map(walk => copy walk.dogs)
  @pick(if walked.size >= 2 { walked + walked + dogs } else { dogs })
}

// Sends a command, and checks its answer against the ledger.
fn Day.send(edit self, sender: Name, line: Str) -> Text {
  answer = example.send(edit @board, sender, line)
  if not is_refusal(answer) { @shown.receive(answer) }

  if not line.starts_with("MOVE") and not line.starts_with("CANCEL") {
    is_acceptable = @told.write_down(sender, line)
    expect is_acceptable == not is_refusal(answer)
  }

  // The model judges routes by what's shown, so that has to be what staff really said.
  expect ledger.shown_on(@shown) == @told
  @heard.add(answer)
  answer
}

// A move is cleared exactly when a safe route exists, and then by one of the shortest. Otherwise
// the handler is told just what's in the way of a route that needs the fewest moves.
fn Day.ask_to_move(edit self, handler: Name, group: [Text], to: Str) {
  walks = @shown.walks.values()
  paths = @shown.paths([@shown.staff[handler]], to)
  wide = paths.filter(path => path[1..].all(space => @shown.rooms[space].capacity >= group.size))
  safe = paths.filter(path => @shown.is_safe(walks + [Walk { handler, dogs: group, path }]))
  answer = @send(handler, "MOVE {list_of(group)} {to}")
  if @shown.has_foes(group) {
    expect answer == "ERR foes\n"
  } else if safe.min_by(path => path.size) is some(shortest) {
    path = @shown.walks[handler].path
    expect @shown.walks[handler].dogs == group
    expect safe.has(path) and path.size == shortest.size
  } else if paths.is_empty() {
    expect answer == "ERR no_route\n"
  } else if wide.is_empty() {
    expect answer == "ERR too_narrow\n"
  } else {
    expect answer.starts_with("FIRST ") and answer.ends_with("ERR blocked\n")
    options = wide.map(path => @shown.in_the_way(Walk { handler, dogs: group, path }))
    told = answer.lines().filter(line => line != "ERR blocked").map(model.with_dogs_sorted).sorted()
    expect options.any(option => {
      option.lines.sorted() == told and options.all(other => option.moves <= other.moves)
    })

    var trial = copy self
    trial.do_as_told(answer)
    expect trial.send(handler, "MOVE {list_of(group)} {to}").starts_with("ROUTE")
  }
}

fn Day.do_as_told(edit self, refusal: Str) {
  var spare = copy reliefs
  for line in refusal.lines() {
    words = line.words().list()
    ["FIRST", space, problem, what, ..] = words else continue
    count = what.to_int() else 1
    for i in 0..count {
      _ = @send("ann", match problem {
        "understaffed" => "STAFF {spare.pop() else panic("too few reliefs")} {space}"
        "full" => "DOG {words[4 + i]} outside"
        else => "DOG {what} outside"
      })
    }
  }
}

// A walk that a report cancels couldn't safely have gone on.
fn Day.report(edit self, sender: Name, line: Str) {
  var earlier = @shown.walks.values()
  answer = @send(sender, line)
  if line.words().list() is ["RENAME", old_name, new_name] and not is_refusal(answer) {
    for edit walk in earlier {
      if walk.dogs.find(old_name) is some(at) { walk.dogs[at] = new_name }
    }
  }

  brought: List<Text> = match line.words().list() {
    ["PASSED", _, _, list] if list != "-" => list.split(',').map(dog => copy dog)
    else => []
  }

  for walk in earlier {
    here = @shown.staff[walk.handler]
    is_together = walk.dogs.all(dog => @shown.dogs.get(dog) == here)
    reached = if is_together { walk.path.find(here) } else { none }
    step = reached else {
      expect answer.contains("CANCELED {walk.handler}")
      continue
    }

    rest = Walk { ..walk, path: walk.path[step..] }
    if rest.path.size == 1 {
      expect answer.contains("ARRIVED {walk.handler}")
    } else if @shown.has_foes(walk.dogs) {
      expect answer.contains("CANCELED {walk.handler} foes")
    } else if walk.handler == sender and brought.any(dog => not walk.dogs.has(dog)) {
      expect answer.contains("CANCELED {walk.handler} joined")
    } else if @shown.walks.get(walk.handler) != rest {
      expect answer.contains("CANCELED {walk.handler} blocked")
      expect not @shown.is_safe(@shown.walks.values() + [rest])
    }
  }
}

// A handler who does as they're cleared to never gets anyone canceled.
fn Day.pass_next_gate(edit self, handler: Name, walk: Walk) {
  gate = @shown.gates.keys().first_where(gate => @shown.across(gate, walk.path[0]) == walk.path[1])
    else panic("no gate")
  heard_before = @heard.size
  @report(handler, "PASSED {gate} {walk.path[1]} {list_of(walk.dogs.reversed())}")
  expect not @heard[heard_before..].contains("CANCELED")
  expect @shown.staff[handler] == walk.path[1]
  expect walk.dogs.all(dog => @shown.dogs[dog] == walk.path[1])
}

// The handler goes through any gate, with any dogs or none, whatever they're cleared to do.
fn Day.stray(edit self, handler: Name, dog: Text) {
  several = List.filled_by(2 + @rng.below(4), _ => @pick_dog()).join(",")
  gate = @pick(@shown.gates.keys())
  (one, other) = @shown.gates[gate]
  @report(handler, "PASSED {gate} {@pick([one, other])} {@pick([dog, dog, "-", several])}")
}

fn Day.cancel(edit self, handler: Name) {
  others = @shown.walks.filter((name, _) => name != handler)
  was_cleared = @shown.walks.has(handler)
  answer = @send("ann", "CANCEL {handler}")
  expect answer == if was_cleared { "CANCELED {handler} by ann\n" } else { "ERR not_cleared\n" }
  expect @shown.walks == others
}

// Few names are free, so one is often freed first. It may still have pairs.
fn Day.rename(edit self, handler: Name, dog: Text) {
  new_name = @pick(dogs)
  if not @is_led(new_name) and @rng.below(2) == 0 { @report(handler, "HOME {new_name}") }
  @report(handler, "RENAME {dog} {new_name}")
}

fn Day.take_a_step(edit self) {
  handler = handlers[@rng.below(handlers.size)]
  (dog, other) = (@pick_dog(), @pick_dog())
  space = @pick(if @rng.below(3) == 0 { @shown.rooms.keys() + ["outside"] } else { @usual_places })
  match @rng.below(27) {
    0 | 1 => {
      @report(handler, "DOG {dog} {space}")
      expect @shown.dogs[dog] == space
    }
    2 => {
      @report("ann", "STAFF {handler} {space}")
      expect @shown.staff[handler] == space
    }
    3 => @report(handler, "{@pick(["SOLO", "HOME"])} {dog}")
    4..=8 => @report(handler, "SOCIAL {dog}")
    9 => @report(handler, "APART {dog} {other}")
    10..=12 => @report(handler, "ALLOW {dog} {other}")
    13 => @cancel(handler)
    14 => @stray(handler, dog)
    15 => @rename(handler, dog)
    else => @work(handler, dog, space)
  }
}

// The handler gets on with their walk, or asks for one.
fn Day.work(edit self, handler: Name, dog: Text, to: Text) {
  if @shown.walks.get(handler) is some(walk) { return @pass_next_gate(handler, walk) }

  var group = List<Text>()
  if @shown.dogs.get(dog) is some(space) and not @is_led(dog) and @rng.below(4) > 0 {
    @report(handler, "STAFF {handler} {space}")
    group.push(dog)
    if @has_groups { @gather(edit group, handler) }
  }

  if @shown.staff[handler] != to { @ask_to_move(handler, group, to) }
}

// Brings up to three more dogs to the handler. Most of them may mix.
fn Day.gather(edit self, edit group: List<Text>, handler: Name) {
  for _ in 0..@rng.below(4) {
    dog = @pick(dogs)
    if @is_led(dog) or group.has(dog) { continue }
    @report(handler, "DOG {dog} {@shown.staff[handler]}")
    group.push(dog)
  }

  for dog in group {
    if @shown.solo.has(dog) and @rng.below(8) > 0 { @report(handler, "SOCIAL {dog}") }
  }
}

fn Day.is_led(self, dog: Text) -> Bool { @shown.walks.any((_, walk) => walk.dogs.has(dog)) }

// The map on the handheld is the one in the site file.
fn Day.check_map(self, plan: Plan) {
  var rooms = Map<Text, Room>()
  for (kind, plans) in [("kennel", plan.kennels), ("passage", plan.passages)] {
    for room in plans {
      rooms[room.name] = Room { kind, capacity: room.capacity, dogs_per_handler: none }
    }
  }

  for yard in plan.yards {
    rooms[yard.name] = Room {
      kind: "yard",
      capacity: yard.capacity,
      dogs_per_handler: yard.dogs_per_handler,
    }
  }

  expect @shown.rooms == rooms and @shown.gates.size == plan.gates.size
  for gate in plan.gates {
    expect @shown.across(gate.name, gate.between.0) == gate.between.1
  }
}

// Returns all that the server said.
pub fn play(
  plan: Plan,
  seed: u64,
  steps: Size,
  has_groups: Bool = false,
  after_step: fn(Board),
) -> Text {
  // If dogs were left in the passages too often, few walks would be under way together.
  yards = plan.yards.map(yard => "{yard.name}")
  var day = Day {
    board: Board(Site(plan), Facts(handlers + reliefs)),
    usual_places: plan.kennels.map(kennel => "{kennel.name}") + yards + [yards[0]],
    has_groups,
    told: Ledger { staff: Map.of(handlers + reliefs, name => ("{name}", "outside")) },
    rng: random.new(seed),
  }

  day.shown.receive(updates.whole_board(day.board))
  day.check_map(plan)
  for _ in 0..steps {
    day.take_a_step()
    expect day.shown.is_safe(day.shown.walks.values())

    var newcomer = Handheld {}
    newcomer.receive(updates.whole_board(day.board))
    expect newcomer == day.shown
    after_step(day.board)
  }

  day.heard
}

// A small site, which may have several gates between two spaces, and parts that none leads to.
pub fn random_plan(seed: u64, more_room: Size = 0) -> Plan {
  var rng = random.new(seed)
  kennels =
    List.filled_by(3, i => RoomPlan { name: "k{i}", capacity: 1 + rng.below(2 + more_room) })
  passages =
    List.filled_by(3, i => RoomPlan { name: "p{i}", capacity: 1 + rng.below(3 + more_room) })
  yards = List.filled_by(3, i => YardPlan {
    name: "y{i}",
    capacity: 1 + rng.below(4 + more_room),
    dogs_per_handler: 1 + rng.below(3),
  })

  var names = (kennels + passages).map(room => copy room.name) + yards.map(yard => copy yard.name)
  gates = List.filled_by(8 + rng.below(8), i => {
    rng.shuffle(edit names)
    GatePlan { name: "g{i}", between: (names[0], names[1]) }
  })

  Plan { kennels, passages, yards, gates }
}

test "on any day, the server agrees with the model" (seed: u64) {
  _ = play(example.plan(), seed, 60, _ => {})
}

test "on any small site, the server agrees with the model" (site_seed: u64, seed: u64) {
  set_time_limit(120s)
  _ = play(random_plan(site_seed), seed, 150, _ => {})
}

test "a long day agrees with the model, and has every kind of refusal and ending" {
  set_time_limit(120s)
  heard = play(example.plan(), 1, 30_000, _ => {}).lines()
  for problem in ["foe_inside", "foe_coming", "full", "understaffed"] {
    for kind in ["FIRST", "CANCELED"] {
      expect heard.any(line => line.starts_with(kind) and line.contains(" {problem} "))
    }
  }

  for word in ["ARRIVED", "off_route", "separated", "joined", "no_route", "ALLOW"] {
    expect heard.any(line => line.contains(word))
  }

  // Only a rename both sends a HOME and puts a foe on a route.
  expect any i in 1..heard.size {
    heard[i - 1].contains(" blocked ")
      and heard[i - 1].contains(" foe_")
      and heard[i].starts_with("HOME")
  }
}

test "with groups, on any small site, the server agrees with the model" (
  site_seed: u64,
  seed: u64,
) {
  set_time_limit(120s)
  _ = play(random_plan(site_seed, more_room: 4), seed, 150, has_groups: true, _ => {})
}

test "a long day with groups agrees with the model, and has their refusals and endings" {
  set_time_limit(120s)
  var plan = example.wide_plan()
  for edit kennel in plan.kennels { kennel.capacity = 4 }
  for edit yard in plan.yards { yard.capacity = 6 }
  plan.yards[0].dogs_per_handler = each(1, 3)
  heard = play(plan, 1, 15_000, has_groups: true, _ => {}).lines()
  expect heard.has("ERR foes") and heard.has("ERR too_narrow") and heard.has("CANCELED ann foes")
  expect heard.any(line => line.starts_with("ROUTE") and line.count(",") == 3)
}
