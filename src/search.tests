import ./example { at, board_with, clearance_for }
import ./facts { Dog, Facts }
import ./site { GatePlan, Plan, RoomPlan }

// The route for Ann to take Rex from k1 to the meadow, with these other dogs about.
fn to_the_meadow(others: [(Str, Str)]) -> Clearance {
  board = board_with(others + [("rex", "k1")], [("ann", "k1")], foes: [("rex", "bo")])
  best(board, "ann", ["rex"], at("meadow"))
}

test "the shortest clear route is chosen" {
  short = clearance_for("ann", ["rex"], "k1 hall lobby meadow")
  long = clearance_for("ann", ["rex"], "k1 hall alley porch meadow")
  expect to_the_meadow([]) == short
  expect to_the_meadow([("pip", "lobby")]) == short
  expect to_the_meadow([("bo", "lobby")]) == long
  expect to_the_meadow([("pip", "lobby"), ("dot", "lobby")]) == long
}

test "if every route is blocked, the one that needs the least to move is chosen" {
  short = clearance_for("ann", ["rex"], "k1 hall lobby meadow")
  long = clearance_for("ann", ["rex"], "k1 hall alley porch meadow")
  expect to_the_meadow([("bo", "lobby"), ("pip", "alley")]) == short
  expect to_the_meadow([("a", "lobby"), ("b", "lobby"), ("c", "lobby"), ("d", "alley")]) == long

  // Moving Bo out of the lobby both removes a foe and makes room.
  expect to_the_meadow([("bo", "lobby"), ("pip", "lobby"), ("dot", "alley")]) == short
}

test "the longest route that a site can have is chosen over one gate with a foe behind it" {
  // A ring: k0, p0, k1, and then p199 down to p1, which leads back to k0.
  room = RoomPlan { name: "k0", capacity: 2 }
  var joins: List<(Name, Name)> = [("k0", "p0"), ("p0", "k1"), ("k0", "p1"), ("p199", "k1")]
  for i in 1..199 { joins.push(("p{i}", "p{i + 1}")) }
  ring = Site(Plan {
    kennels: [room, RoomPlan { ..room, name: "k1" }],
    passages: List.filled_by(200, i => RoomPlan { ..room, name: "p{i}" }),
    yards: [],
    gates: List.filled_by(joins.size, i => GatePlan { name: "g{i}", between: joins[i] }),
  })

  [k0, k1, p0] = ["k0", "k1", "p0"].filter_map(name => ring.find(name)) else panic("no such space")
  facts = Facts {
    dogs: Map.of_pairs([("rex", Dog { space: k0 }), ("bo", Dog { space: p0 })]),
    handlers: Map.of_pairs([("ann", k0)]),
  }

  expect best(Board(ring, facts), "ann", ["rex"], k1).through.size == 199
}

test "each handler who has to come counts as a move" {
  // The meadow needs two handlers, and the other way only needs Bo to leave the alley.
  in_meadow = [("a", "meadow"), ("b", "meadow"), ("c", "meadow")]
  dogs = in_meadow[..] + [("rex", "lobby"), ("bo", "alley")]
  board = board_with(dogs, [("ann", "lobby")], foes: [("rex", "bo")])
  expect best(board, "ann", ["rex"], at("porch"))
    == clearance_for("ann", ["rex"], "lobby hall alley porch")
}

test "a route may start or end in a kennel, but doesn't cut through one" {
  board = board_with(
    [("rex", "hall"), ("bo", "lobby")],
    [("ann", "hall"), ("ben", "suite")],
    foes: [("rex", "bo")],
  )
  expect best(board, "ann", ["rex"], at("paddock"))
    == clearance_for("ann", ["rex"], "hall lobby paddock")
  expect best(board, "ben", [], at("paddock")) == clearance_for("ben", [], "suite paddock")
}

test "a handler goes around an understaffed yard" {
  expect best(board_with([], [("ann", "lobby")]), "ann", [], at("porch"))
    == clearance_for("ann", [], "lobby meadow porch")
  expect best(board_with([("rex", "meadow")], [("ann", "lobby")]), "ann", [], at("porch"))
    == clearance_for("ann", [], "lobby hall alley porch")
}

test "there's no route to where you are, or where no gates lead" {
  board = board_with([], [("ann", "hall"), ("ben", "outside")])
  expect best(board, "ann", [], at("hall")) fails :already_there
  expect best(board, "ann", [], at("outside")) fails :no_route
  expect best(board, "ben", [], at("hall")) fails :no_route
}
