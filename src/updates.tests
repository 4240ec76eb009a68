import ./example { at, board_with, route }

test "the whole board has the dogs, the handlers, the pairs and the routes" {
  var board = board_with([("rex", "k1")], [("ann", "k1"), ("ben", "lobby")])
  _ = board.record(:dog_at("stray", at("outside")))
  _ = board.admit(route("ann", "rex", "k1 hall lobby"))
  _ = board.admit(route("ben", none, "lobby hall"))
  expect whole_board(board).ends_with("""
    GATE side-gate porch meadow
    DOG rex k1 social
    DOG stray outside solo
    STAFF ann k1
    STAFF ben lobby
    APART bo rex
    ROUTE ann rex k1 k1-door hall fire-door lobby
    ROUTE ben - lobby fire-door hall
    READY

    """)
}

test "an update has only what changed, and begins with who has to stop" {
  var board = board_with([("rex", "k1"), ("bo", "k2")], [("ann", "k1"), ("ben", "lobby")])
  _ = board.admit(route("ann", "rex", "k1 hall lobby"))
  _ = board.admit(route("ben", none, "lobby hall"))
  before = board
  endings = board.record(:dog_at("bo", at("hall")))
  expect between(before, board, endings)
    == "CANCELED ann blocked hall foe_inside bo\nDOG bo hall social\n"
  expect between(board, board, []) == ""
}

test "a full space lists the dogs that could make room" {
  var board =
    board_with([("rex", "k1"), ("bo", "k2"), ("pip", "hall")], [("ann", "k1"), ("ben", "k2")])
  _ = board.admit(route("ben", "bo", "k2 hall alley"))
  expect must_move_first(board, board.obstacles(route("ann", "rex", "k1 hall lobby")))
    == "FIRST hall foe_coming bo\nFIRST hall full 1 pip bo\n"
}
