import ./example { at, board_with, clearance_for }
import ./site { GatePlan, Plan, SpaceId, YardPlan }

test "the whole board has the dogs, the handlers, the pairs and the routes" {
  var board = board_with([("rex", "k1")], [("ann", "k1"), ("ben", "lobby")], foes: [("rex", "bo")])
  _ = board.record(:dog_at("stray", at("outside")))
  _ = board.admit(clearance_for("ann", ["rex"], "k1 hall lobby"))
  _ = board.admit(clearance_for("ben", [], "lobby hall"))
  expect whole_board(board).ends_with("""
    GATE side-gate porch meadow
    DOG rex k1 social
    DOG stray outside solo
    STAFF ann k1
    STAFF ben lobby
    APART bo rex
    ROUTE ann rex k1 k1-door hall fire-door lobby
    ROUTE ben - lobby fire-door hall
    READY

    """)
}

type Few = Int where 2 <= it <= 12

fn longest_name(number: Int) -> Name { number.zero_pad(32) }

test "the whole board is no larger than expected" (yards: Few, gates_each: Few, walks: Few) {
  plan = Plan {
    kennels: [],
    passages: [],
    yards: List.filled_by(yards, i => YardPlan {
      name: longest_name(i),
      capacity: 1_000,
      dogs_per_handler: 1_000,
    }),
    gates: List.filled_by((yards - 1) * gates_each, i => GatePlan {
      name: longest_name(i),
      between: (longest_name(i / gates_each), longest_name(i / gates_each + 1)),
    }),
  }

  names = List.filled_by(walks, longest_name)
  path = List.filled_by(yards, i => SpaceId(i + 1))
  var board = Board(Site(plan), Facts(names))
  group_size = each(1..=4)
  for walk, name in names {
    dogs = List.filled_by(group_size, i => longest_name(walk * group_size + i))
    _ = board.record(:handler_at(name, path[0], dogs))
    for dog in dogs { _ = board.record(:solo(dog, false)) }
    expect board.admit(Clearance(name, dogs, path)) == []
  }

  size = whole_board(board).size
  expect size <= max_whole_board_size(board) <= 2 * size
}

test "an update has only what changed, and begins with who has to stop" {
  dogs = [("rex", "k1"), ("bo", "k2")]
  var board = board_with(dogs, [("ann", "k1"), ("ben", "lobby")], foes: [("rex", "bo")])
  _ = board.admit(clearance_for("ann", ["rex"], "k1 hall lobby"))
  _ = board.admit(clearance_for("ben", [], "lobby hall"))
  before = board
  endings = board.record(:dog_at("bo", at("hall")))
  expect between(before, board, endings)
    == "CANCELED ann blocked hall foe_inside bo\nDOG bo hall social\n"
  expect between(board, board, []) == ""
}

test "a full space lists the dogs that could make room" {
  var board = board_with(
    [("rex", "k1"), ("bo", "k2"), ("pip", "hall")],
    [("ann", "k1"), ("ben", "k2")],
    foes: [("rex", "bo")],
  )
  _ = board.admit(clearance_for("ben", ["bo"], "k2 hall alley"))
  expect must_move_first(board, board.obstacles(clearance_for("ann", ["rex"], "k1 hall lobby")))
    == "FIRST hall foe_coming bo\nFIRST hall full 1 pip bo\n"
}

test "no FIRST line is so short that a refusal runs out of obstacles" (obstacle: Obstacle) {
  var line = ""
  add_first_line(edit line, "a", obstacle, [])
  expect line.size * max_first_lines >= 65_536
}
