import ./example { at, board_with, route }

// The route for Ann to take Rex from k1 to the meadow, with these other dogs about.
fn to_the_meadow(others: [(Str, Str)]) -> Clearance {
  best(board_with(others + [("rex", "k1")], [("ann", "k1")]), "ann", "rex", at("meadow"))
}

test "the shortest clear route is chosen" {
  short = route("ann", "rex", "k1 hall lobby meadow")
  long = route("ann", "rex", "k1 hall alley porch meadow")
  expect to_the_meadow([]) == short
  expect to_the_meadow([("pip", "lobby")]) == short
  expect to_the_meadow([("bo", "lobby")]) == long
  expect to_the_meadow([("pip", "lobby"), ("dot", "lobby")]) == long
}

test "if every route is blocked, the one that needs the least to move is chosen" {
  short = route("ann", "rex", "k1 hall lobby meadow")
  long = route("ann", "rex", "k1 hall alley porch meadow")
  expect to_the_meadow([("bo", "lobby"), ("pip", "alley")]) == short
  expect to_the_meadow([("a", "lobby"), ("b", "lobby"), ("c", "lobby"), ("d", "alley")]) == long

  // Moving Bo out of the lobby both removes a foe and makes room.
  expect to_the_meadow([("bo", "lobby"), ("pip", "lobby"), ("dot", "alley")]) == short
}

test "a route may start or end in a kennel, but doesn't cut through one" {
  board = board_with([("rex", "hall"), ("bo", "lobby")], [("ann", "hall"), ("ben", "suite")])
  expect best(board, "ann", "rex", at("paddock")) == route("ann", "rex", "hall lobby paddock")
  expect best(board, "ben", none, at("paddock")) == route("ben", none, "suite paddock")
}

test "a handler goes around an understaffed yard" {
  expect best(board_with([], [("ann", "lobby")]), "ann", none, at("porch"))
    == route("ann", none, "lobby meadow porch")
  expect best(board_with([("rex", "meadow")], [("ann", "lobby")]), "ann", none, at("porch"))
    == route("ann", none, "lobby hall alley porch")
}

test "there's no route to where you are, or where no gates lead" {
  board = board_with([], [("ann", "hall"), ("ben", "outside")])
  expect best(board, "ann", none, at("hall")) fails :already_there
  expect best(board, "ann", none, at("outside")) fails :no_route
  expect best(board, "ben", none, at("hall")) fails :no_route
}
