// A slow model of a handheld, written from the spec. It knows only the lines that it's sent, and it
// judges routes by trying every order in which the handlers could walk them.

pub data Room { kind: Text, capacity: Int, dogs_per_handler: Int? }
pub data Walk { handler: Text, dogs: List<Text>, path: List<Text> }

// How a command names these dogs.
pub fn list_of(dogs: [Text]) -> Text {
  if dogs.is_empty() { "-" } else { dogs.join(",") }
}

pub data Handheld {
  rooms: Map<Text, Room> = Map(),
  gates: Map<Text, (Text, Text)> = Map(),
  dogs: Map<Text, Text> = Map(),
  solo: Set<Text> = Set(),
  staff: Map<Text, Text> = Map(),
  apart: Set<Text> = Set(),
  walks: Map<Text, Walk> = Map(),
}

fn number(word: Str) -> Int { word.to_int() else panic("not a number") }

pub fn Handheld.receive(edit self, lines: Str) {
  for line in lines.lines() {
    words = line.words().list()
    match words {
      ["BOARD"] => self = Handheld {}
      ["READY"] => {}
      ["SPACE", name, kind, capacity, ..] => @rooms[name] = Room {
        kind,
        capacity: number(capacity),
        dogs_per_handler: words.get(4).map(word => number(word)),
      }
      ["GATE", name, one, other] => @gates[name] = (copy one, copy other)
      ["DOG", dog, space, temper] => {
        @dogs[dog] = space
        if temper == "solo" { @solo.add(dog) } else { @solo.swap_remove(dog) }
      }
      ["HOME", dog] => {
        @dogs.swap_remove(dog)
        @solo.swap_remove(dog)
      }
      ["STAFF", handler, space] => @staff[handler] = space
      ["APART", one, other] => @apart.add("{one} {other}")
      ["ALLOW", one, other] => @apart.swap_remove("{one} {other}")
      ["ROUTE", handler, list, start, ..] => {
        var path: List<Text> = [start]
        for i in 4..words.size by 2 {
          expect @across(words[i], words[i - 1]) == words[i + 1]
          path.push(words[i + 1])
        }

        dogs: List<Text> = if list == "-" { [] } else { list.split(',').map(dog => copy dog) }
        @walks[handler] = Walk { handler, dogs, path }
      }
      ["ARRIVED" | "CANCELED", handler, ..] => expect @walks.swap_remove(handler) is not none
      else => panic("a handheld can't read {line}")
    }
  }
}

// The space on the other side of a gate, if the gate opens on this one.
pub fn Handheld.across(self, gate: Str, space: Str) -> Text? {
  (one, other) = @gates[gate]
  if space == one { other } else if space == other { one } else { none }
}

// Every way to walk between two spaces without doubling back or cutting through a kennel.
pub fn Handheld.paths(self, so_far: List<Text>, to: Str) -> List<List<Text>> {
  here = so_far[so_far.size - 1]
  if here == to { return [so_far] }
  if so_far.size > 1 and @rooms[here].kind == "kennel" { return [] }

  onward = @gates.keys().filter_map(gate => @across(gate, here))
  onward.filter(space => not so_far.has(space)).flat_map(space => @paths(so_far + [space], to))
}

// Whether no step of these walks can do harm, however far along the others are.
pub fn Handheld.is_safe(self, walks: [Walk]) -> Bool {
  var ways = 1
  for walk in walks { ways *= walk.path.size }

  for way in 0..ways {
    var dogs = copy @dogs, staff = copy @staff, digits = way, steps = List<Int>()
    for walk in walks {
      step = digits % walk.path.size
      digits /= walk.path.size
      steps.push(step)
      staff[walk.handler] = walk.path[step]
      for dog in walk.dogs { dogs[dog] = walk.path[step] }
    }

    // Any handler who isn't at the start may be the one who has just gone through a gate.
    for i, walk in walks {
      if steps[i] > 0 and @did_harm(dogs, staff, walk, steps[i]) { return false }
    }
  }

  true
}

fn Handheld.did_harm(
  self,
  dogs: Map<Text, Text>,
  staff: Map<Text, Text>,
  walk: Walk,
  step: Int,
) -> Bool {
  (left, entered) = (walk.path[step - 1], walk.path[step])
  if @is_understaffed(dogs, staff, left) { return true }

  // A handler who may watch all of their own dogs makes no yard worse by coming in.
  if @extra_dogs(walk, entered) > 0 and @is_understaffed(dogs, staff, entered) { return true }

  if walk.dogs.is_empty() { return false }
  company = dogs.filter((_, space) => space == entered).keys()
  company.size > @rooms[entered].capacity or company.any(dog => @has_foe_in(walk.dogs, dog))
}

fn Handheld.is_understaffed(
  self,
  dogs: Map<Text, Text>,
  staff: Map<Text, Text>,
  yard: Str,
) -> Bool {
  each_may_watch = @rooms[yard].dogs_per_handler else return false
  watchers = staff.count((_, space) => space == yard)
  dogs.count((_, space) => space == yard) > each_may_watch * watchers
}

fn Handheld.extra_dogs(self, walk: Walk, space: Str) -> Int {
  each_may_watch = @rooms[space].dogs_per_handler else return 0
  max(walk.dogs.size - each_may_watch, 0)
}

fn Handheld.has_foe_in(self, group: [Text], dog: Str) -> Bool {
  group.any(member => member != dog and @would_fight(member, dog))
}

pub fn Handheld.has_foes(self, group: [Text]) -> Bool { group.any(dog => @has_foe_in(group, dog)) }

fn Handheld.would_fight(self, one: Str, other: Str) -> Bool {
  @solo.has_any(Set.of([copy one, copy other]))
    or @apart.has("{one} {other}")
    or @apart.has("{other} {one}")
}

// The FIRST lines for a walk, and how many dogs and handlers they ask to move.
pub data InTheWay { lines: List<Text> = [], moves: Int = 0 }

pub fn Handheld.in_the_way(self, wanted: Walk) -> InTheWay {
  var found = InTheWay {}
  walks = @walks.values() + [wanted]
  for step, space in wanted.path {
    if step > 0 and not wanted.dogs.is_empty() {
      inside = @dogs.filter((_, at) => at == space).keys()
      coming =
        @walks.values().filter(walk => walk.path[1..].has(space)).flat_map(walk => copy walk.dogs)
      var foes = 0
      for (problem, company) in [("foe_inside", inside), ("foe_coming", coming)] {
        for dog in company.filter(dog => @has_foe_in(wanted.dogs, dog)) {
          found.lines.push("FIRST {space} {problem} {dog}")
          foes += 1
        }
      }

      all = inside + coming
      excess = all.size + wanted.dogs.size - @rooms[space].capacity
      if excess > 0 {
        found.lines.push("FIRST {space} full {excess} {all.sorted().join(" ")}")
      }

      found.moves += max(foes, excess)
    }

    own_extra = if step > 0 { @extra_dogs(wanted, space) } else { 0 }
    needs_staff = step < wanted.path.size - 1 or own_extra > 0
    if needs_staff and @rooms[space].dogs_per_handler is some(each_may_watch) {
      dogs = @dogs.count((dog, at) => at == space and walks.all(walk => not walk.dogs.has(dog)))
        + @walks.values().filter(walk => walk.path.has(space)).sum(walk => @extra_dogs(walk, space))
        + own_extra
      staff = @staff.count((name, at) => at == space and walks.all(walk => walk.handler != name))
      var missing = 0
      while dogs > each_may_watch * (staff + missing) { missing += 1 }
      if missing > 0 { found.lines.push("FIRST {space} understaffed {missing}") }
      found.moves += missing
    }
  }

  found
}

// A full space's dogs may be listed in any order, so this sorts them.
pub fn with_dogs_sorted(first_line: Str) -> Text {
  words = first_line.words().list()
  (words[..4] + words[4..].sorted()).join(" ")
}
