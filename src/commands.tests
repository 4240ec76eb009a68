import ./example { board_with, send, send_all, trio_in }
import ./facts { Dog, Facts }
import ./model { Handheld, Walk }
import ./site { GatePlan, Plan, RoomPlan }

// Rex and Bo must stay apart. Ann is with Rex and Ben is with Bo.
fn rex_and_bo() -> Board {
  board_with([("rex", "k1"), ("bo", "k2")], [("ann", "k1"), ("ben", "k2")], foes: [("rex", "bo")])
}

// Rex and Bo get along, and are in the suite with Ann. Ben is in k1.
fn pair_in_suite(other_dogs: [(Str, Str)]) -> Board {
  dogs = other_dogs + [("rex", "suite"), ("bo", "suite")]
  board_with(dogs, [("ann", "suite"), ("ben", "k1")])
}

// Rex and Pip are in the suite with Ann, who is cleared to take Rex to the lobby. Bo is solo.
fn pip_left_behind() -> Board {
  var board = board_with(
    [("rex", "suite"), ("pip", "suite"), ("bo", "paddock")],
    [("ann", "suite"), ("ben", "k1")],
    foes: [("rex", "bo")],
  )
  _ = send(edit board, "ann", "SOLO bo")
  expect send(edit board, "ann", "MOVE rex lobby")
    == "ROUTE ann rex suite suite-door hall fire-door lobby\n"
  board
}

// ## Any command

test "a dog's stay, from arriving to going home" {
  var board = rex_and_bo()
  for (line, changes) in [
    ("DOG pip k3", "DOG pip k3 solo\n"),
    ("APART rex pip", "APART pip rex\n"),
    ("APART pip rex", ""),
    ("SOCIAL pip", "DOG pip k3 social\n"),
    ("STAFF ben k3", "STAFF ben k3\n"),
    ("ALLOW rex pip", "ALLOW pip rex\n"),
    ("SOLO pip", "DOG pip k3 solo\n"),
    ("HOME pip", "HOME pip\n"),
  ] {
    expect send(edit board, "ann", line) == changes
  }
}

test "a refused command is told why" {
  var board = rex_and_bo()
  for (line, reason) in [
    ("", "unknown"),
    ("move rex hall", "unknown"),
    ("MOVE rex", "arguments"),
    ("PASSED k1-door hall", "arguments"),
    ("DOG Rex hall", "bad_name"),
    ("DOG - hall", "bad_name"),
    ("DOG rex,bo hall", "bad_name"),
    ("PASSED k1-door hall rex,", "bad_name"),
    ("PASSED k1-door hall rex,-", "bad_name"),
    ("DOG rex attic", "no_such_space"),
    ("PASSED trapdoor hall rex", "no_such_gate"),
    ("PASSED k1-door lobby rex", "wrong_gate"),
    ("STAFF zed hall", "no_such_handler"),
    ("MOVE bo hall", "not_with_dog"),
    ("MOVE rex k1", "already_there"),
    ("MOVE rex outside", "no_route"),
    ("CANCEL ann", "not_cleared"),
  ] {
    expect send(edit board, "ann", line) == "ERR {reason}\n"
  }
}

test "any line gets an answer" (line: Text) { _ = run(rex_and_bo(), "ann", line) }

// ## Asking to move

test "a blocked move is cleared once what it named has moved" {
  var board = rex_and_bo()
  expect send(edit board, "ann", "MOVE rex paddock")
    == "ROUTE ann rex k1 k1-door hall fire-door lobby red-gate paddock\n"
  expect send(edit board, "ben", "MOVE bo meadow") == "FIRST hall foe_coming rex\nERR blocked\n"
  expect send(edit board, "ann", "PASSED k1-door hall rex")
    == "DOG rex hall social\nSTAFF ann hall\nROUTE ann rex hall fire-door lobby red-gate paddock\n"
  expect send(edit board, "ben", "MOVE bo meadow") == "FIRST hall foe_inside rex\nERR blocked\n"

  _ = send(edit board, "ann", "PASSED fire-door lobby rex")
  expect send(edit board, "ben", "MOVE bo meadow")
    == "ROUTE ben bo k2 k2-door hall back-door alley screen-door porch side-gate meadow\n"
  expect send(edit board, "ann", "PASSED red-gate paddock rex")
    == "ARRIVED ann\nDOG rex paddock social\nSTAFF ann paddock\n"
  expect send(edit board, "ann", "MOVE - lobby") == "FIRST paddock understaffed 1\nERR blocked\n"
}

test "two kennels' dogs are gathered in a passage and walked together" {
  var board = rex_and_bo()
  send_all(edit board, "ann", [
    "ALLOW rex bo",
    "MOVE rex hall",
    "PASSED k1-door hall rex",
    "MOVE - k2",
    "PASSED k2-door k2 -",
    "MOVE bo hall",
    "PASSED k2-door hall bo",
  ])

  expect send(edit board, "ann", "MOVE rex,bo meadow")
    == "ROUTE ann rex,bo hall fire-door lobby green-gate meadow\n"
}

test "a command with several faults is told the first that applies" {
  var board = board_with([], [("ann", "outside"), ("ben", "outside")])
  send_all(edit board, "ann", ["DOG rex k1", "DOG bo k2", "STAFF ann k1"])
  for (line, reason) in [
    ("MOVE Zed attic", "bad_name"),
    ("MOVE zed attic", "no_such_space"),
    ("MOVE a,b,c,d,e hall", "too_many"),
    ("MOVE rex,bo k1", "not_with_dog"),
  ] {
    expect send(edit board, "ann", line) == "ERR {reason}\n"
  }

  send_all(edit board, "ann", ["MOVE rex hall"])
  expect send(edit board, "ann", "MOVE a,b,c,d,e hall") == "ERR already_cleared\n"
  expect send(edit board, "ben", "MOVE rex hall") == "ERR dog_taken\n"
  expect send(edit board, "ann", "CANCEL zed") == "ERR not_cleared\n"
}

test "a full space names the dogs inside it in alphabetical order, and then those on their way" {
  dogs = [("zed", "hall"), ("rex", "k1"), ("bo", "k2")]
  var board = board_with(dogs, [("ann", "k1"), ("ben", "k2")])
  send_all(edit board, "ben", ["MOVE bo hall"])
  expect send(edit board, "ann", "MOVE rex hall") == "FIRST hall full 1 zed bo\nERR blocked\n"
  send_all(edit board, "ann", ["CANCEL ben", "DOG bo hall"])
  expect send(edit board, "ann", "MOVE rex hall") == "FIRST hall full 1 bo zed\nERR blocked\n"
}

test "a refused group is told why" {
  var board = pair_in_suite([("max", "k1"), ("a", "suite"), ("b", "suite"), ("c", "suite")])
  for (dogs, reason) in [
    ("rex,rex", "same_dog"),
    ("rex,", "bad_name"),
    (",rex", "bad_name"),
    ("rex,,bo", "bad_name"),
    ("rex,-", "bad_name"),
    ("rex,zed", "no_such_dog"),
    ("rex,max", "not_with_dog"),
    ("rex,bo,a,b,c", "too_many"),
  ] {
    expect send(edit board, "ann", "MOVE {dogs} hall") == "ERR {reason}\n"
  }

  _ = send(edit board, "ann", "APART rex bo")
  expect send(edit board, "ann", "MOVE rex,bo hall") == "ERR foes\n"
}

test "a group is never sent through a space that's too small for it, or told to clear one" {
  var board = pair_in_suite([("max", "lobby")])
  for warning in ["APART bo max", "SOLO max"] {
    _ = send(edit board, "ann", warning)
    expect send(edit board, "ann", "MOVE rex,bo meadow")
      == "FIRST lobby foe_inside max\nFIRST lobby full 1 max\nERR blocked\n"
  }

  expect send(edit board, "ann", "MOVE rex,bo porch") == "ERR too_narrow\n"
  expect send(edit board, "ann", "MOVE rex,bo outside") == "ERR no_route\n"
  expect send(edit board, "ann", "MOVE bo meadow")
    == "ROUTE ann bo suite suite-door hall back-door alley screen-door porch side-gate meadow\n"
}

test "a group may leave a space that's too small for it" {
  var board = pair_in_suite([])
  _ = send(edit board, "ann", "PASSED back-door alley rex,bo")
  expect send(edit board, "ann", "MOVE rex,bo hall") == "ROUTE ann rex,bo alley back-door hall\n"
}

test "a group with an extra dog needs a handler to wait for it in the yard" {
  var board = trio_in("hall", [], [("ben", "outside")])
  refusal = "FIRST meadow understaffed 1\nERR blocked\n"
  expect send(edit board, "ann", "MOVE a,b,c meadow") == refusal
  _ = send(edit board, "ann", "STAFF ben meadow")
  expect send(edit board, "ann", "MOVE a,b,c meadow")
    == "ROUTE ann a,b,c hall fire-door lobby green-gate meadow\n"
  expect send(edit board, "ben", "MOVE - porch") == refusal
  expect send(edit board, "ann", "STAFF ben outside")
    == "CANCELED ann blocked meadow understaffed 1\nSTAFF ben outside\n"
}

test "a group with an extra dog may leave a yard, and others have to wait until it has" {
  route = "ROUTE ann a,b,c meadow green-gate lobby fire-door hall\n"
  var alone = trio_in("meadow", [], [("ben", "outside")])
  var board = trio_in("meadow", [], [("ben", "meadow")])
  expect send(edit alone, "ann", "MOVE a,b,c hall") == route
  expect send(edit board, "ann", "MOVE a,b,c hall") == route
  expect send(edit board, "ben", "MOVE - porch") == "FIRST meadow understaffed 1\nERR blocked\n"
  _ = send(edit board, "ann", "PASSED green-gate lobby a,b,c")
  expect send(edit board, "ben", "MOVE - porch") == "ROUTE ben - meadow side-gate porch\n"
}

// ## Reporting where dogs are

test "a new dog is accepted, and stops its foe, however many are on the board" {
  crowd = List.filled_by(1_000, i => "d{i}")
  var dogs: List<(Str, Str)> = [("rex", "k1")]
  for dog in crowd { dogs.push((dog, "outside")) }

  var board = board_with(dogs, [("ann", "k1"), ("ben", "k2")])
  _ = send(edit board, "ann", "MOVE rex lobby")
  expect send(edit board, "ben", each("DOG stray hall", "PASSED k2-door hall stray"))
    .starts_with("CANCELED ann blocked hall foe_inside stray\nDOG stray hall solo\n")
}

test "a gate's report is accepted for any number of dogs, even repeated or unknown ones" {
  var board =
    board_with([("rex", "suite"), ("bo", "suite")], [("ann", "suite")], foes: [("rex", "bo")])
  expect send(edit board, "ann", "PASSED back-door alley rex,bo,rex,a,b,c").lines() == [
    "DOG rex alley social",
    "DOG bo alley social",
    "DOG a alley solo",
    "DOG b alley solo",
    "DOG c alley solo",
    "STAFF ann alley",
  ]
}

test "a gate that's passed just after a cancellation still moves the dog, and stops its foe" {
  var board = rex_and_bo()
  _ = send(edit board, "ann", "MOVE rex lobby")
  expect send(edit board, "ben", "CANCEL ann") == "CANCELED ann by ben\n"
  _ = send(edit board, "ben", "MOVE bo alley")
  expect send(edit board, "ann", "PASSED k1-door hall rex")
    == "CANCELED ben blocked hall foe_inside rex\nDOG rex hall social\nSTAFF ann hall\n"
  expect send(edit board, "ann", "PASSED k1-door hall rex") == ""
}

test "clearances are judged only once all of a report's dogs have moved" {
  var board =
    board_with([("rex", "meadow"), ("pip", "meadow")], [("ann", "meadow"), ("ben", "meadow")])
  expect send(edit board, "ben", "MOVE - porch") == "ROUTE ben - meadow side-gate porch\n"
  expect send(edit board, "ann", "PASSED green-gate lobby rex,pip")
    == "DOG rex lobby social\nDOG pip lobby social\nSTAFF ann lobby\n"
}

// ## Why a report ends a clearance

test "a handler is told why their clearance was canceled" {
  var board = rex_and_bo()
  _ = send(edit board, "ann", "MOVE rex lobby")
  (line, reason) = each(
    ("PASSED k1-door hall -", "separated"),
    ("PASSED back-door alley rex", "off_route"),
    ("DOG stray lobby", "blocked lobby foe_inside stray"),
  )
  expect send(edit board, "ann", line).starts_with("CANCELED ann {reason}\n")
}

test "a group's clearance holds its route, and follows what's reported" {
  var board = pair_in_suite([("max", "k1")])
  _ = send(edit board, "ann", "DOG zed paddock")
  expect send(edit board, "ann", "MOVE rex,bo meadow")
    == "ROUTE ann rex,bo suite suite-door hall fire-door lobby green-gate meadow\n"
  expect send(edit board, "ben", "MOVE max hall") == "FIRST hall full 1 rex bo\nERR blocked\n"

  (line, changes) = each(
    ("SOLO bo", "CANCELED ann foes\nDOG bo suite solo\n"),
    ("APART rex bo", "CANCELED ann foes\nAPART bo rex\n"),
    ("PASSED suite-door hall rex", "CANCELED ann separated\nDOG rex hall social\nSTAFF ann hall\n"),
    ("HOME bo", "CANCELED ann separated\nHOME bo\n"),
    ("DOG max lobby", "CANCELED ann blocked lobby full 1\nDOG max lobby social\n"),
    (
      "PASSED fire-door lobby rex,bo",
      """
        DOG rex lobby social
        DOG bo lobby social
        STAFF ann lobby
        ROUTE ann rex,bo lobby green-gate meadow

        """,
    ),
  )
  expect send(edit board, "ann", line) == changes
}

test "a gate's report adds no dog to a clearance, and ends it instead" {
  var board = rex_and_bo()
  _ = send(edit board, "ann", "MOVE rex lobby")
  expect send(edit board, "ann", "PASSED k1-door hall bo,rex").lines()
    == ["CANCELED ann joined", "DOG rex hall social", "DOG bo hall social", "STAFF ann hall"]
}

test "a handler who picks up a dog has to ask again, even with no foe ahead" {
  var board = pip_left_behind()
  expect send(edit board, "ann", "PASSED suite-door hall rex,pip")
    == "CANCELED ann joined\nDOG rex hall social\nDOG pip hall social\nSTAFF ann hall\n"
  expect send(edit board, "ann", "MOVE rex,pip lobby") == "ROUTE ann rex,pip hall fire-door lobby\n"
}

test "being parted from a dog, arriving and leaving the route all come before joined" {
  var board = pip_left_behind()
  (words, ending) = each(
    ("suite-door hall pip", "CANCELED ann separated"),
    ("fire-door lobby rex,pip", "ARRIVED ann"),
    ("suite-hatch paddock rex,pip", "CANCELED ann off_route"),
    ("suite-door hall rex,zed", "CANCELED ann joined"),
    ("suite-door suite rex,pip", "CANCELED ann joined"),
  )
  expect send(edit board, "ann", "PASSED {words}").starts_with("{ending}\n")
}

test "joined comes before blocked" {
  var board = board_with([("rex", "porch")], [("ann", "porch")])
  expect send(edit board, "ann", "MOVE - lobby")
    == "ROUTE ann - porch side-gate meadow green-gate lobby\n"
  expect send(edit board, "ann", "PASSED side-gate meadow rex").starts_with("CANCELED ann joined\n")
}

test "only a handler's own PASSED says that a dog has joined them" {
  var board = pip_left_behind()
  _ = send(edit board, "ann", "PASSED suite-door hall rex")
  if each(true, false) {
    expect send(edit board, "ben", "PASSED suite-door hall pip")
      == "DOG pip hall social\nSTAFF ben hall\n"
  } else {
    expect send(edit board, "ann", "DOG pip hall") == "DOG pip hall social\n"
  }

  expect send(edit board, "ann", "STAFF ann hall") == ""
}

// ## Long refusals

type Length = Int where 1 <= it <= 60
type NameSize = Int where 3 <= it <= 32

// Ann and a solo dog are at the start of a line of passages, each of which has `crowd` dogs.
fn crowded_line(length: Length, crowd: Size, name_size: NameSize, has_room: Bool) -> Board {
  names: List<Name> = List.filled_by(length + 1, i => i.zero_pad(name_size))
  plan = Plan {
    kennels: [],
    passages: names.map(name => RoomPlan { name, capacity: if has_room { 1_000 } else { 1 } }),
    yards: [],
    gates: List.filled_by(length, i => GatePlan {
      name: "g{i}",
      between: (names[i], names[i + 1]),
    }),
  }

  var facts = Facts {}
  facts.handlers["ann"] = SpaceId(1)
  facts.dogs["solo-dog"] = Dog { space: SpaceId(1) }
  for i in 0..length * crowd {
    facts.dogs[i.to_radix(36, name_size)] = Dog { space: SpaceId(2 + i % length) }
  }

  Board(Site(plan), facts)
}

// The model's FIRST lines for the walk, up to the one that brings them to 65,536 bytes.
fn expected_refusal(board: Board, path: [Text]) -> List<Text> {
  var shown = Handheld {}, lines = List<Text>(), bytes = 0
  shown.receive(updates.whole_board(board))
  for line in shown.in_the_way(Walk { handler: "ann", dogs: ["solo-dog"], path }).lines {
    if bytes < 65_536 { lines.push(line) }
    bytes += line.size + 1
  }

  lines
}

// Returns the size of the FIRST lines.
fn check_refusal(take board: Board) -> Int {
  path = board.site.spaces[1..].map(space => "{space.name}")
  answer = send(edit board, "ann", "MOVE solo-dog {path[path.size - 1]}")
  first = answer.strip_suffix("ERR blocked\n") else panic("the move is blocked")
  expect first.lines().map(model.with_dogs_sorted) == expected_refusal(board, path)
  first.size
}

test "however much is in the way, a refusal has the first 64 KB of it, in order" (
  length: Length,
  crowd: Length,
  name_size: NameSize,
  has_room: Bool,
) {
  set_time_limit(120s)
  _ = check_refusal(crowded_line(length, crowd, name_size, has_room))
}

test "a refusal stops at exactly 65,536 bytes, and isn't cut sooner if its lines are short" {
  expect check_refusal(crowded_line(60, 100, 3, true)) == 65_550

  // With this dog's longer name, a line ends on the limit.
  board = crowded_line(1, 0, 3, true)
  var facts = copy board.facts
  facts.dogs["x".repeat(14)] = Dog { space: SpaceId(2) }
  for i in 0..3_000 { facts.dogs[i.to_radix(36, 3)] = Dog { space: SpaceId(2) } }

  expect check_refusal(Board(board.site.value, facts)) == 65_536
}
