import ./day
import ./example { at, board_with, clearance_for }
import ./site { Plan }

const roster: List<Name> = ["ann", "ben"]

// Ben was cleared first, and then Ann.
fn busy_board() -> Board {
  var board = board_with(
    [("rex", "k1"), ("bo", "k2"), ("pip", "k3"), ("dot", "lobby")],
    [("ann", "k1"), ("ben", "k3")],
    foes: [("rex", "bo")],
  )
  _ = board.record(:solo("bo", true))
  expect board.admit(clearance_for("ben", ["pip"], "k3 hall alley porch")) == []
  expect board.admit(clearance_for("ann", ["rex"], "k1 hall lobby meadow")) == []
  board
}

fn read_after_edit(change: fn(edit Plan), handlers: [Name] = roster) -> Board {
  var state = State {}, plan = example.plan()
  state.write(busy_board())
  change(edit plan)
  state.read(Site(plan) catch e { panic("{e}") }, handlers)
}

fn cleared(board: Board) -> List<Name> { board.clearances.map(clearance => copy clearance.handler) }

fn remove_kennel(edit plan: Plan, name: Str) {
  plan.kennels.retain(kennel => kennel.name != name)
  plan.gates.retain(gate => gate.between.0 != name)
}

test "a board reads back as it was last written, with nothing left of an earlier one" {
  var state = State {}, board = busy_board()
  state.write(board)
  expect state.read(example.site(), roster) == board

  _ = board.record(:gone_home("pip"))
  _ = board.record(:allow_together("rex", "bo"))
  _ = board.record(:handler_at("ann", at("hall"), ["rex"]))
  state.write(board)
  expect state.read(example.site(), roster) == board
}

test "a restart at any point in a day loses nothing" (site_seed: u64, seed: u64) {
  set_time_limit(120s)
  var state = State {}
  (has_groups, more_room) = each((false, 0), (true, 4))
  _ = day.play(day.random_plan(site_seed, more_room), seed, 60, has_groups, board => {
    state.write(board)
    expect state.read(board.site.value, board.facts.handlers.keys()) == board
  })
}

test "dogs keep their places when the site file is reordered" {
  board = read_after_edit(plan => plan.kennels.reverse())
  expect board.site.name_of(board.facts.dogs["rex"].space) == "k1"
  expect cleared(board) == ["ben", "ann"]
}

test "a route is dropped if an edit has made it unsafe or impossible" {
  expect cleared(read_after_edit(plan => plan.passages[0].capacity = 1)) == ["ben"]
  expect cleared(read_after_edit(plan => plan.gates.retain(gate => gate.name != "screen-door")))
    == ["ann"]
  expect cleared(read_after_edit(plan => plan.kennels.push(plan.passages.remove(2)))) == ["ann"]
}

test "a route is dropped if one of its spaces has gone, even if a gate now leads around it" {
  board = read_after_edit(plan => {
    plan.passages.retain(passage => passage.name != "alley")
    plan.gates.retain(gate => gate.between.0 != "alley" and gate.between.1 != "alley")
    plan.gates.push(site.GatePlan { name: "new-door", between: ("hall", "porch") })
  })

  expect cleared(board) == ["ann"]
}

test "a handler who has left the roster leaves the board, and a new one starts outside" {
  board = read_after_edit(_ => {}, ["ann", "cat"])
  expect board.facts.handlers == Map.of_pairs([("ann", at("k1")), ("cat", at("outside"))])
  expect cleared(board) == ["ann"]
}

test "a space can't be removed while a dog is in it" {
  expect read_after_edit(plan => remove_kennel(edit plan, "k2")) fails StrandedDog {
    dog: "bo",
    space: "k2",
  }

  expect read_after_edit(plan => remove_kennel(edit plan, "suite")).facts.dogs.size == 4
}

test "a route that was saved before there were groups keeps its dog, or has none" {
  walk = RouteRowV1 { handler: "ann", dog: "rex", path: ["k1", "hall"] }
  expect RouteRow.upgrade(walk) == RouteRow { handler: "ann", dogs: ["rex"], path: ["k1", "hall"] }
  expect RouteRow.upgrade(RouteRowV1 { ..walk, dog: none }).dogs == []
}
