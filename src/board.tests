import ./example { at, board_with, clearance_for, trio_in }

// The dogs that `trio_in` gives Ann.
const trio: List<Name> = ["a", "b", "c"]

fn ended(handler: Name, reason: EndReason) -> List<Ending> { [Ending { handler, reason }] }

// Ann is cleared to take Rex from his kennel to the meadow.
fn walking_rex() -> Board {
  var board = board_with(
    [("rex", "k1"), ("bo", "k2"), ("pip", "k3"), ("dot", "suite")],
    [("ann", "k1"), ("ben", "k2"), ("cat", "k3")],
    foes: [("rex", "bo")],
  )
  expect board.admit(clearance_for("ann", ["rex"], "k1 hall lobby meadow")) == []
  board
}

// Ann is cleared to take Pip and Rex from the suite to the meadow.
fn walking_two() -> Board {
  var board = board_with(
    [("rex", "suite"), ("pip", "suite"), ("bo", "k2"), ("dot", "k3")],
    [("ann", "suite"), ("ben", "k2"), ("cat", "k3")],
    foes: [("rex", "bo")],
  )
  expect board.admit(clearance_for("ann", ["pip", "rex"], "suite hall lobby meadow")) == []
  board
}

// ## Who may move, and by what way

test "a move needs a free handler who is with a free dog" {
  var board = board_with([("rex", "k1"), ("pip", "k2")], [("ann", "k1"), ("ben", "k1")])
  expect board.admit(clearance_for("ann", ["rex"], "k1 hall")) == []
  expect board.admit(clearance_for("ann", [], "k1 hall")) fails :already_cleared
  expect board.admit(clearance_for("ben", ["rex"], "k1 hall")) fails :dog_taken
  expect board.admit(clearance_for("ben", ["pip"], "k1 hall")) fails :not_with_dog
  expect board.admit(clearance_for("ben", ["zed"], "k1 hall")) fails :no_such_dog
  expect board.admit(clearance_for("ben", [], "k2 hall")) fails :not_at_start
  expect board.admit(clearance_for("zed", [], "k1 hall")) fails :no_such_handler
}

test "a group is up to four free dogs that are with their handler, and get along" {
  var board = board_with(
    [("a", "k1"), ("b", "k1"), ("c", "k1"), ("rex", "k1"), ("bo", "k1"), ("pip", "k2")],
    [("ann", "k1"), ("ben", "k1")],
    foes: [("rex", "bo")],
  )
  expect board.start_of_move("ann", ["a", "b", "c", "rex"]) == at("k1")
  expect board.start_of_move("ann", ["a", "b", "c", "rex", "bo"]) fails :too_many
  expect board.start_of_move("ann", ["a", "b", "a"]) fails :same_dog
  expect board.start_of_move("ann", ["a", "zed"]) fails :no_such_dog
  expect board.start_of_move("ann", ["a", "pip"]) fails :not_with_dog
  expect board.start_of_move("ann", ["a", "rex", "b", "bo"]) fails :foes

  _ = board.record(:solo("b", true))
  expect board.start_of_move("ann", ["a", "b"]) fails :foes
  expect board.admit(clearance_for("ben", ["a", "c"], "k1 hall")) == []
  expect board.start_of_move("ann", ["rex", "c"]) fails :dog_taken
}

test "a route can't skip a space, or cut through a kennel" {
  dogs = [("rex", "k1"), ("bo", "hall")]
  var board = board_with(dogs, [("ann", "k1"), ("ben", "lobby")], foes: [("rex", "bo")])
  expect board.admit(clearance_for("ann", ["rex"], "k1 lobby meadow")) fails :no_route
  expect board.admit(clearance_for("ben", [], "lobby hall k2 hall alley")) fails :no_route
  expect board.clearances == []
}

// ## Foes and capacity

test "a dog isn't cleared into a space where its foe is, or is cleared to go" {
  var board = board_with(
    [("rex", "k1"), ("bo", "lobby")],
    [("ann", "k1"), ("ben", "lobby")],
    foes: [("rex", "bo")],
  )
  expect board.admit(clearance_for("ben", ["bo"], "lobby meadow")) == []
  expect board.admit(clearance_for("ann", ["rex"], "k1 hall lobby meadow"))
    == [:foe_inside(at("lobby"), "bo"), :foe_coming(at("meadow"), "bo")]
  expect not board.is_cleared("ann")

  expect board.admit(clearance_for("ann", ["rex"], "k1 hall alley")) == []
  expect board.is_cleared("ann") and board.is_led("rex")
}

test "two foes that have got together can be led apart, by different gates" {
  var board = board_with(
    [("rex", "hall"), ("bo", "hall")],
    [("ann", "hall"), ("ben", "hall")],
    foes: [("rex", "bo")],
  )
  expect board.admit(clearance_for("ann", ["rex"], "hall lobby")) == []
  expect board.admit(clearance_for("ben", ["bo"], "hall lobby"))
    == [:foe_coming(at("lobby"), "rex")]
  expect board.admit(clearance_for("ben", ["bo"], "hall k2")) == []
}

test "dogs that are on their way count toward a capacity, and a handler alone doesn't" {
  var board = board_with(
    [("rex", "k1"), ("pip", "k2"), ("dot", "hall")],
    [("ann", "k1"), ("ben", "k2"), ("cat", "k3")],
  )
  expect board.admit(clearance_for("cat", [], "k3 hall")) == []
  expect board.admit(clearance_for("ann", ["rex"], "k1 hall lobby")) == []
  expect board.admit(clearance_for("ben", ["pip"], "k2 hall lobby")) == [:full(at("hall"), 1)]
}

test "every member of a group takes room, and keeps its foes out" {
  var board = walking_two()
  expect board.admit(clearance_for("cat", ["dot"], "k3 hall")) == [:full(at("hall"), 1)]
  expect board.admit(clearance_for("ben", ["bo"], "k2 hall"))
    == [:foe_coming(at("hall"), "rex"), :full(at("hall"), 1)]
}

// ## Staffing

test "a handler may leave a yard only if those who stay can watch the dogs that stay" {
  dogs = [("rex", "meadow"), ("pip", "meadow"), ("dot", "meadow")]
  var board = board_with(dogs, [("ann", "meadow"), ("ben", "meadow")])
  expect board.admit(clearance_for("ann", [], "meadow lobby")) == [:understaffed(at("meadow"), 1)]
  expect board.admit(clearance_for("ann", ["rex"], "meadow lobby")) == []

  // Ann is still in the meadow, but may go at any moment.
  expect board.admit(clearance_for("ben", ["pip"], "meadow porch"))
    == [:understaffed(at("meadow"), 1)]
}

test "the last handler may leave with the last dog" {
  var board = board_with([("rex", "meadow")], [("ann", "meadow")])
  expect board.admit(clearance_for("ann", ["rex"], "meadow lobby")) == []
}

test "a relief who hasn't arrived doesn't count" {
  var board = board_with([("rex", "meadow")], [("ann", "meadow"), ("ben", "lobby")])
  expect board.admit(clearance_for("ben", [], "lobby meadow")) == []
  expect board.admit(clearance_for("ann", [], "meadow porch")) == [:understaffed(at("meadow"), 1)]
}

test "a handler may go to an understaffed yard, but not through it" {
  var board = board_with([("rex", "meadow")], [("ann", "lobby")])
  expect board.admit(clearance_for("ann", [], "lobby meadow porch"))
    == [:understaffed(at("meadow"), 1)]
  expect board.admit(clearance_for("ann", [], "lobby meadow")) == []
}

test "extra dogs go into a yard only if those who stay can watch them and the dogs that stay" {
  wanted = clearance_for("ann", trio, "lobby meadow")
  needs_one: List<Obstacle> = [:understaffed(at("meadow"), 1)]
  var board = trio_in("lobby", [("pip", "meadow")], [("ben", "meadow")])
  expect board.obstacles(wanted) == []
  _ = board.record(:dog_at("rex", at("meadow")))
  _ = board.record(:solo("rex", false))
  expect board.obstacles(wanted) == needs_one

  board = trio_in("lobby", [], [("ben", "meadow")])
  expect board.admit(clearance_for("ben", [], "meadow porch")) == []
  expect board.obstacles(wanted) == needs_one
}

test "a group's extra dogs keep others from passing through a yard, but not from going to it" {
  (start, path) = each(("lobby", "lobby meadow"), ("meadow", "meadow lobby"))
  var board = trio_in(start, [], [("ben", "meadow"), ("cat", "porch")])
  expect board.admit(clearance_for("ann", trio, path)) == []
  expect board.admit(clearance_for("ben", [], "meadow porch")) == [:understaffed(at("meadow"), 1)]
  expect board.obstacles(clearance_for("cat", [], "porch meadow lobby")) == []

  // Only a group that has yet to get there needs Ben.
  endings = board.record(:handler_at("ben", at("outside"), []))
  if start == "lobby" {
    expect endings == ended("ann", :blocked(:understaffed(at("meadow"), 1)))
  } else {
    expect endings == []
    expect board.admit(clearance_for("cat", [], "porch meadow lobby"))
      == [:understaffed(at("meadow"), 1)]
    expect board.admit(clearance_for("cat", [], "porch meadow")) == []
  }
}

test "a group's extra dogs hold a handler in a yard that it goes through, until it has left" {
  var plan = example.wide_plan()
  for edit passage in plan.passages { passage.capacity = 4 }
  dogs = [("a", "lobby"), ("b", "lobby"), ("c", "lobby")]
  var board = board_with(dogs, [("ann", "lobby"), ("ben", "meadow")], plan)
  expect board.admit(clearance_for("ann", trio, "lobby meadow porch alley")) == []

  leaving = clearance_for("ben", [], "meadow lobby")
  for space in ["lobby", "meadow"] {
    expect board.record(:handler_at("ann", at(space), trio)) == []
    expect board.obstacles(leaving) == [:understaffed(at("meadow"), 1)]
  }

  expect board.record(:handler_at("ann", at("porch"), trio)) == []
  expect board.obstacles(leaving) == []
}

// ## Reports about a walk

test "each gate that's passed frees the space behind it, and the last one ends the clearance" {
  var board = walking_rex()
  expect board.record(:handler_at("ann", at("hall"), ["rex"])) == []
  expect board.admit(clearance_for("ben", ["bo"], "k2 hall alley"))
    == [:foe_inside(at("hall"), "rex")]

  expect board.record(:handler_at("ann", at("lobby"), ["rex"])) == []
  expect board.clearances == [clearance_for("ann", ["rex"], "lobby meadow")]
  expect board.admit(clearance_for("ben", ["bo"], "k2 hall alley")) == []

  expect board.record(:handler_at("ann", at("meadow"), ["rex"])) == ended("ann", :arrived)
  expect board.clearances == [clearance_for("ben", ["bo"], "k2 hall alley")]
}

test "a gate's report may be skipped or repeated" {
  var board = walking_rex()
  for _ in 0..2 {
    expect board.record(:handler_at("ann", at("lobby"), ["rex"])) == []
  }

  expect board.clearances == [clearance_for("ann", ["rex"], "lobby meadow")]
}

test "a wrong turn, or turning back, is recorded and ends the clearance" {
  var board = walking_rex()
  expect board.record(:handler_at("ann", at("hall"), ["rex"])) == []
  space = at(each("alley", "k1"))
  expect board.record(:handler_at("ann", space, ["rex"])) == ended("ann", :off_route)
  expect board.facts.dogs["rex"].space == space and board.clearances == []
}

test "a clearance ends if the handler and the dog are parted" {
  var board = walking_rex()
  report: Report = each(
    :dog_at("rex", at("hall")),
    :handler_at("ann", at("hall"), []),
    :handler_at("ann", at("meadow"), ["pip"]),
    :handler_at("ben", at("hall"), ["rex"]),
    :gone_home("rex"),
  )
  expect board.record(report) == ended("ann", :separated)
}

test "a group's whole clearance ends if any member is parted from it" {
  var board = walking_two()
  dog: Name = each("pip", "rex")
  report: Report =
    each(:handler_at("ann", at("hall"), [dog]), :dog_at(dog, at("hall")), :gone_home(dog))
  expect board.record(report) == ended("ann", :separated)
}

// ## Reports that make a clearance unsafe

test "a foe that turns up ahead cancels a clearance, and one that turns up elsewhere doesn't" {
  var board = walking_rex()
  for space in ["alley", "k1", "outside"] { expect board.record(:dog_at("bo", at(space))) == [] }

  ahead = at(each("hall", "lobby", "meadow"))
  expect board.record(:dog_at("bo", ahead)) == ended("ann", :blocked(:foe_inside(ahead, "bo")))
  expect board.facts.dogs["bo"].space == ahead and board.clearances == []
}

test "a foe of any member stops a group" {
  var board = walking_two()
  expect board.record(:dog_at("bo", at("meadow")))
    == ended("ann", :blocked(:foe_inside(at("meadow"), "bo")))
}

test "news that two dogs must stay apart cancels the newer of their clearances" {
  var board = walking_rex()
  expect board.admit(clearance_for("cat", ["pip"], "k3 hall alley")) == []
  report: Report = each(:keep_apart("pip", "rex"), :solo("pip", true), :solo("rex", true))
  expect board.record(report) == ended("cat", :blocked(:foe_coming(at("hall"), "rex")))
  expect board.is_cleared("ann")
}

test "a group's clearance ends when two members become foes, even if that also blocks it" {
  var board = walking_two()
  expect board.record(:dog_at("dot", at("meadow"))) == []
  report: Report = each(:keep_apart("rex", "pip"), :solo("pip", true), :solo("rex", true))
  expect board.record(report) == ended("ann", :foes)
}

test "if there's now room for only one of two clearances, the older one goes on" {
  var board = walking_rex()
  expect board.admit(clearance_for("cat", ["pip"], "k3 hall alley")) == []
  expect board.record(:dog_at("dot", at("hall"))) == ended("cat", :blocked(:full(at("hall"), 1)))
  expect board.is_cleared("ann")
}

test "a clearance to leave a yard is canceled if the yard turns out to need that handler" {
  var board = board_with(
    [("rex", "meadow"), ("pip", "meadow"), ("dot", "k1")],
    [("ann", "meadow"), ("ben", "meadow")],
  )
  expect board.admit(clearance_for("ann", [], "meadow lobby")) == []
  report: Report = each(:handler_at("ben", at("porch"), []), :dog_at("dot", at("meadow")))
  expect board.record(report) == ended("ann", :blocked(:understaffed(at("meadow"), 1)))
}

test "if a yard has staff for a group's arrival or a handler's leaving, the older one goes on" {
  var board = trio_in("lobby", [], [("ben", "meadow"), ("cat", "meadow")])
  (arriving, leaving) =
    (clearance_for("ann", trio, "lobby meadow"), clearance_for("ben", [], "meadow porch"))
  (older, newer) = each((arriving, leaving), (leaving, arriving))
  expect board.admit(older) == [] and board.admit(newer) == []
  expect board.record(:handler_at("cat", at("outside"), []))
    == ended(newer.handler, :blocked(:understaffed(at("meadow"), 1)))
}

test "a report is accepted even if it overfills a kennel with foes" {
  var board = walking_rex()
  for dog in ["bo", "pip", "stray"] { expect board.record(:dog_at(dog, at("k1"))) == [] }

  expect board.facts.dogs.count((_, dog) => dog.space == at("k1")) == 4
}

// ## Canceling

test "canceling frees the route, and a refused report cancels nothing" {
  var board = walking_rex()
  expect board.record(:gone_home("zed")) fails :no_such_dog
  expect board.cancel("ben") fails :not_cleared
  expect board.is_cleared("ann")

  board.cancel("ann")
  expect board.admit(clearance_for("ben", ["bo"], "k2 hall lobby meadow")) == []
}
