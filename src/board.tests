import ./example
import ./facts { Dog }

fn at(name: Str) -> SpaceId { example.site().find(name) else panic("no such space") }

fn name_of(text: Str) -> Name { Name.of(text) else panic("not a name") }

// The dogs may mix, except that Rex and Bo must stay apart.
fn board_with(dogs: [(Str, Str)], handlers: [(Str, Str)]) -> Board {
  var facts = Facts { apart: Set.of([("bo", "rex")]) }
  for (dog, space) in dogs {
    facts.dogs[name_of(dog)] = Dog { space: at(space), is_solo: false }
  }

  for (handler, space) in handlers { facts.handlers[name_of(handler)] = at(space) }

  Board(example.site(), facts)
}

// `path` is the names of the spaces, from first to last.
fn route(handler: Name, dog: Name?, path: Str) -> Clearance {
  spaces = path.words().map(at)
  last = spaces.size - 1
  Clearance { handler, dog, from: spaces[0], through: spaces[1..last], to: spaces[last] }
}

test "a dog isn't cleared into a space where its foe is, or is cleared to go" {
  var board = board_with([("rex", "k1"), ("bo", "lobby")], [("ann", "k1"), ("ben", "lobby")])
  expect board.admit(route("ben", "bo", "lobby meadow")) == []
  expect board.admit(route("ann", "rex", "k1 hall lobby meadow"))
    == [:foe_inside(at("lobby"), "bo"), :foe_coming(at("meadow"), "bo")]
  expect not board.is_cleared("ann")

  expect board.admit(route("ann", "rex", "k1 hall alley")) == []
  expect board.is_cleared("ann") and board.is_led("rex")
}

test "two foes that have got together can be led apart, by different gates" {
  var board = board_with([("rex", "hall"), ("bo", "hall")], [("ann", "hall"), ("ben", "hall")])
  expect board.admit(route("ann", "rex", "hall lobby")) == []
  expect board.admit(route("ben", "bo", "hall lobby")) == [:foe_coming(at("lobby"), "rex")]
  expect board.admit(route("ben", "bo", "hall k2")) == []
}

test "dogs that are on their way count toward a capacity, and a handler alone doesn't" {
  var board = board_with(
    [("rex", "k1"), ("pip", "k2"), ("dot", "hall")],
    [("ann", "k1"), ("ben", "k2"), ("cat", "k3")],
  )
  expect board.admit(route("cat", none, "k3 hall")) == []
  expect board.admit(route("ann", "rex", "k1 hall lobby")) == []
  expect board.admit(route("ben", "pip", "k2 hall lobby")) == [:full(at("hall"), 1)]
}

test "a handler may leave a yard only if those who stay can watch the dogs that stay" {
  dogs = [("rex", "meadow"), ("pip", "meadow"), ("dot", "meadow")]
  var board = board_with(dogs, [("ann", "meadow"), ("ben", "meadow")])
  expect board.admit(route("ann", none, "meadow lobby")) == [:understaffed(at("meadow"), 1)]
  expect board.admit(route("ann", "rex", "meadow lobby")) == []

  // Ann is still in the meadow, but may go at any moment.
  expect board.admit(route("ben", "pip", "meadow porch")) == [:understaffed(at("meadow"), 1)]
}

test "the last handler may leave with the last dog" {
  var board = board_with([("rex", "meadow")], [("ann", "meadow")])
  expect board.admit(route("ann", "rex", "meadow lobby")) == []
}

test "a relief who hasn't arrived doesn't count" {
  var board = board_with([("rex", "meadow")], [("ann", "meadow"), ("ben", "lobby")])
  expect board.admit(route("ben", none, "lobby meadow")) == []
  expect board.admit(route("ann", none, "meadow porch")) == [:understaffed(at("meadow"), 1)]
}

test "a handler may go to an understaffed yard, but not through it" {
  var board = board_with([("rex", "meadow")], [("ann", "lobby")])
  expect board.admit(route("ann", none, "lobby meadow porch")) == [:understaffed(at("meadow"), 1)]
  expect board.admit(route("ann", none, "lobby meadow")) == []
}

test "a move needs a free handler who is with a free dog" {
  var board = board_with([("rex", "k1"), ("pip", "k2")], [("ann", "k1"), ("ben", "k1")])
  expect board.admit(route("ann", "rex", "k1 hall")) == []
  expect board.admit(route("ann", none, "k1 hall")) fails :already_cleared
  expect board.admit(route("ben", "rex", "k1 hall")) fails :dog_taken
  expect board.admit(route("ben", "pip", "k1 hall")) fails :not_with_dog
  expect board.admit(route("ben", "zed", "k1 hall")) fails :no_such_dog
  expect board.admit(route("ben", none, "k2 hall")) fails :not_at_start
  expect board.admit(route("zed", none, "k1 hall")) fails :no_such_handler
}
