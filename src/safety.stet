// What it means for a set of clearances to be safe, in the spec's terms. These definitions are only
// for claims, and share no code with the checks in board.stet.
import ./board { Board }
import ./clearance { Clearance, Obstacle }
import ./facts { Facts }
import ./site { Name, Site, SpaceId, has_space, joins }

pub spec fn goes_into(clearance: Clearance, space: SpaceId) -> Bool {
  clearance.through.has(space) or clearance.to == space
}

pub spec fn goes_out_of(clearance: Clearance, space: SpaceId) -> Bool {
  clearance.from == space or clearance.through.has(space)
}

pub spec fn visits(clearance: Clearance, space: SpaceId) -> Bool {
  clearance.from == space or goes_into(clearance, space)
}

pub spec fn are_foes(facts: Facts, one: Name, other: Name) -> Bool {
  one != other
    and (facts.apart.has((one, other))
      or facts.apart.has((other, one))
      or (facts.dogs.get(one) is some(first) and first.is_solo)
      or (facts.dogs.get(other) is some(second) and second.is_solo))
}

pub spec fn has_foe(facts: Facts, dogs: [Name], other: Name) -> Bool {
  any dog in dogs { are_foes(facts, dog, other) }
}

pub spec fn get_along(facts: Facts, dogs: [Name]) -> Bool {
  every dog in dogs { not has_foe(facts, dogs, dog) }
}

// A handler leads four dogs at most, and names each once.
pub spec fn can_be_led(dogs: [Name]) -> Bool {
  dogs.size <= 4 and every i in 0..dogs.size {
    every j in 0..i { dogs[j] != dogs[i] }
  }
}

// No foe of any of the dogs is in the space, or is cleared to go into it.
pub spec fn is_free_of_foes(
  facts: Facts,
  clearances: [Clearance],
  space: SpaceId,
  dogs: [Name],
) -> Bool {
  (every name, other in facts.dogs {
    if other.space == space { not has_foe(facts, dogs, name) }
  })
    and every clearance in clearances {
      if goes_into(clearance, space) {
        every name in clearance.dogs { not has_foe(facts, dogs, name) }
      }
    }
}

// The most dogs that could be in the space at once.
pub spec fn peak_dogs(facts: Facts, clearances: [Clearance], space: SpaceId) -> Int {
  facts.dogs.count((_, dog) => dog.space == space)
    + clearances.sum(clearance => if goes_into(clearance, space) { clearance.dogs.size } else { 0 })
}

pub spec fn has_room(site: Site, space: SpaceId, dogs: Int) -> Bool {
  site.spaces.get(Int(space)) is some(room) and dogs <= room.capacity
}

pub spec fn dogs_staying(facts: Facts, clearances: [Clearance], space: SpaceId) -> Int {
  facts.dogs.count(
    (name, dog) => dog.space == space and not clearances.any(clearance => clearance.dogs.has(name))
  )
}

pub spec fn handlers_staying(facts: Facts, clearances: [Clearance], space: SpaceId) -> Int {
  facts.handlers.count(
    (name, at) => at == space and not clearances.any(clearance => clearance.handler == name)
  )
}

// The dogs beyond those that one handler may watch.
spec fn extra_dogs(dogs: [Name], ratio: Int) -> Int {
  if dogs.size > ratio { dogs.size - ratio } else { 0 }
}

spec fn extra_dogs_visiting(clearances: [Clearance], yard: SpaceId, ratio: Int) -> Int {
  clearances.sum(one => if visits(one, yard) { extra_dogs(one.dogs, ratio) } else { 0 })
}

// How many more dogs the handlers who stay could watch, beyond the dogs that stay and the extra
// dogs of every group whose route has the yard.
spec fn spare_watch(facts: Facts, clearances: [Clearance], yard: SpaceId, ratio: Int) -> Int {
  ratio * handlers_staying(facts, clearances, yard)
    - dogs_staying(facts, clearances, yard)
    - extra_dogs_visiting(clearances, yard, ratio)
}

// How many dogs one handler may watch, if the space is a yard.
spec fn dogs_per_handler(site: Site, space: SpaceId) -> Int? {
  :yard(ratio) = (try site.spaces.get(Int(space))).kind else return none
  ratio
}

// `dogs` are those of one of the clearances. Its own extra dogs don't keep it from leaving.
pub spec fn may_leave_yard(
  site: Site,
  facts: Facts,
  clearances: [Clearance],
  space: SpaceId,
  dogs: [Name],
) -> Bool {
  ratio = dogs_per_handler(site, space) else return true
  spare_watch(facts, clearances, space, ratio) + extra_dogs(dogs, ratio) >= 0
}

pub spec fn may_enter_yard(
  site: Site,
  facts: Facts,
  clearances: [Clearance],
  space: SpaceId,
  dogs: [Name],
) -> Bool {
  ratio = dogs_per_handler(site, space) else return true
  dogs.size <= ratio or spare_watch(facts, clearances, space, ratio) >= 0
}

spec fn is_staffed_for(
  site: Site,
  facts: Facts,
  clearances: [Clearance],
  clearance: Clearance,
  space: SpaceId,
) -> Bool {
  (if goes_out_of(clearance, space) {
    may_leave_yard(site, facts, clearances, space, clearance.dogs)
  })
    and if goes_into(clearance, space) {
      may_enter_yard(site, facts, clearances, space, clearance.dogs)
    }
}

pub spec fn starts_in_place(facts: Facts, clearance: Clearance) -> Bool {
  facts.handlers.get(clearance.handler) == clearance.from
    and can_be_led(clearance.dogs)
    and every name in clearance.dogs { facts.dogs.get(name)?.space == clearance.from }
}

pub spec fn are_on_site(site: Site, facts: Facts) -> Bool {
  (every _, dog in facts.dogs { has_space(site.spaces, dog.space) })
    and every _, space in facts.handlers { has_space(site.spaces, space) }
}

pub spec fn is_obstacle_on_site(site: Site, obstacle: Obstacle) -> Bool {
  match obstacle {
    :foe_inside(space, _) | :foe_coming(space, _) | :full(space, _) | :understaffed(space, _) =>
      has_space(site.spaces, space)
  }
}

pub spec fn spaces_of(clearance: Clearance) -> [SpaceId] {
  [clearance.from] + clearance.through + [clearance.to]
}

pub spec fn are_joined(site: Site, one: SpaceId, other: SpaceId) -> Bool {
  any _, gate in site.gates { joins(gate, one, other) }
}

// A gate leads from each of the route's spaces to the next, and it cuts through no kennel. The
// other rules rest on this, since they say nothing of a space that a route leaves out.
pub spec fn can_be_walked(site: Site, clearance: Clearance) -> Bool {
  path = spaces_of(clearance)
  (every i in 1..path.size { are_joined(site, path[i - 1], path[i]) })
    and has_space(site.spaces, clearance.from)
    and has_space(site.spaces, clearance.to)
    and every space in clearance.through {
      site.spaces.get(Int(space)) is some(room) and room.kind is not :kennel
    }
}

pub spec fn are_separate(one: Clearance, other: Clearance) -> Bool {
  one.handler != other.handler and every dog in one.dogs { not other.dogs.has(dog) }
}

// ## The rules

// Each clearance starts where its handler and its dogs are, and nobody has two.
pub spec fn are_in_place(facts: Facts, clearances: [Clearance]) -> Bool {
  every i in 0..clearances.size {
    starts_in_place(facts, clearances[i])
      and every j in 0..i { are_separate(clearances[j], clearances[i]) }
  }
}

pub spec fn keep_foes_apart(facts: Facts, clearances: [Clearance]) -> Bool {
  every clearance in clearances {
    every space: SpaceId {
      if goes_into(clearance, space) { is_free_of_foes(facts, clearances, space, clearance.dogs) }
    }
  }
}

pub spec fn fit(site: Site, facts: Facts, clearances: [Clearance]) -> Bool {
  every clearance in clearances {
    every space: SpaceId {
      if clearance.dogs.size > 0 and goes_into(clearance, space) {
        has_room(site, space, peak_dogs(facts, clearances, space))
      }
    }
  }
}

pub spec fn keep_yards_staffed(site: Site, facts: Facts, clearances: [Clearance]) -> Bool {
  every clearance in clearances {
    every space: SpaceId { is_staffed_for(site, facts, clearances, clearance, space) }
  }
}

pub spec fn are_safe(site: Site, facts: Facts, clearances: [Clearance]) -> Bool {
  keep_foes_apart(facts, clearances)
    and fit(site, facts, clearances)
    and keep_yards_staffed(site, facts, clearances)
}

// ## Adding a clearance

pub spec fn can_start(facts: Facts, clearances: [Clearance], wanted: Clearance) -> Bool {
  starts_in_place(facts, wanted)
    and get_along(facts, wanted.dogs)
    and every clearance in clearances { are_separate(clearance, wanted) }
}

pub spec fn may_enter(
  site: Site,
  facts: Facts,
  clearances: [Clearance],
  space: SpaceId,
  dogs: [Name],
) -> Bool {
  dogs.size == 0
    or (is_free_of_foes(facts, clearances, space, dogs)
      and has_room(site, space, peak_dogs(facts, clearances, space) + dogs.size))
}

pub spec fn is_clear(site: Site, facts: Facts, clearances: [Clearance], wanted: Clearance) -> Bool {
  every space: SpaceId {
    (if goes_into(wanted, space) { may_enter(site, facts, clearances, space, wanted.dogs) })
      and is_staffed_for(site, facts, clearances + [wanted], wanted, space)
  }
}

// `is_clear` asks no more than the rules do.
pub proof fn what_is_safe_is_clear(
  site: Site,
  facts: Facts,
  clearances: [Clearance],
  wanted: Clearance,
) {
  require are_safe(site, facts, clearances + [wanted])
  claim is_clear(site, facts, clearances, wanted)
}

// It asks no less, either.
pub proof fn what_is_clear_is_safe(
  site: Site,
  facts: Facts,
  clearances: [Clearance],
  wanted: Clearance,
) {
  require are_in_place(facts, clearances), are_safe(site, facts, clearances)
  require can_start(facts, clearances, wanted), is_clear(site, facts, clearances, wanted)
  claim are_in_place(facts, clearances + [wanted])
  claim keep_foes_apart(facts, clearances + [wanted])
  claim fit(site, facts, clearances + [wanted])
  claim keep_yards_staffed(site, facts, clearances + [wanted])

  spec all = clearances + [wanted]
  prove are_in_place(facts, all)
  prove all.without(clearances.size) == clearances
  prove every clearance in clearances {
    every space: SpaceId { is_staffed_for(site, facts, all, clearance, space) }
  } by {
    prove is_staffed_for(site, facts, clearances, clearance, space)
    prove is_staffed_for(site, facts, all, wanted, space)
    if dogs_per_handler(site, space) is some(ratio) {
      what_a_clearance_takes(facts, all, clearances.size, space, ratio)
    }
  }
}

// ## Removing a clearance

pub proof fn fewer_clearances_are_safe(
  site: Site,
  facts: Facts,
  clearances: [Clearance],
  index: Int,
) {
  require 0 <= index < clearances.size,
    are_in_place(facts, clearances),
    are_safe(site, facts, clearances)
  claim are_in_place(facts, clearances.without(index))
    and are_safe(site, facts, clearances.without(index))

  canceling_keeps_yards_staffed(site, facts, clearances, index)
}

// The handler who now stays can watch the dogs that stay with them, except for extra ones, which
// were already counted.
pub proof fn canceling_keeps_yards_staffed(
  site: Site,
  facts: Facts,
  clearances: [Clearance],
  index: Int,
) {
  require 0 <= index < clearances.size
  require are_in_place(facts, clearances), keep_yards_staffed(site, facts, clearances)
  claim keep_yards_staffed(site, facts, clearances.without(index))

  prove every space: SpaceId {
    if dogs_per_handler(site, space) is some(ratio) {
      spare_watch(facts, clearances.without(index), space, ratio)
        >= spare_watch(facts, clearances, space, ratio)
    }
  } by {
    if dogs_per_handler(site, space) is some(ratio) {
      what_a_clearance_takes(facts, clearances, index, space, ratio)
    }
  }
}

// How much of a yard's spare watch one clearance uses. A group with extra dogs uses none where it
// starts, which is why it can be let out of there without harm to an older clearance.
proof fn what_a_clearance_takes(
  facts: Facts,
  clearances: [Clearance],
  index: Int,
  yard: SpaceId,
  ratio: Int,
) {
  require 0 <= index < clearances.size, are_in_place(facts, clearances)

  spec clearance = clearances[index]
  claim spare_watch(facts, clearances.without(index), yard, ratio)
      - spare_watch(facts, clearances, yard, ratio)
    == (if clearance.from == yard { ratio - clearance.dogs.size } else { 0 })
      + if visits(clearance, yard) { extra_dogs(clearance.dogs, ratio) } else { 0 }

  its_handler_would_stay(facts, clearances, index, yard)
  its_dogs_would_stay(facts, clearances, index, yard)
}

proof fn its_handler_would_stay(facts: Facts, clearances: [Clearance], index: Int, space: SpaceId) {
  require 0 <= index < clearances.size, are_in_place(facts, clearances)
  claim handlers_staying(facts, clearances.without(index), space)
    == handlers_staying(facts, clearances, space)
      + if clearances[index].from == space { 1 } else { 0 }

  spec handler = clearances[index].handler
  prove every name: Name {
    clearances.without(index).any(clearance => clearance.handler == name)
      == (name != handler and clearances.any(clearance => clearance.handler == name))
  }
}

proof fn its_dogs_would_stay(facts: Facts, clearances: [Clearance], index: Int, space: SpaceId) {
  require 0 <= index < clearances.size, are_in_place(facts, clearances)

  spec dogs = clearances[index].dogs
  claim dogs_staying(facts, clearances.without(index), space)
    == dogs_staying(facts, clearances, space)
      + if clearances[index].from == space { dogs.size } else { 0 }

  prove every name: Name {
    clearances.without(index).any(clearance => clearance.dogs.has(name))
      == (not dogs.has(name) and clearances.any(clearance => clearance.dogs.has(name)))
  }

  each_member_counts_once(facts, dogs)
}

proof fn each_member_counts_once(facts: Facts, dogs: [Name]) {
  require can_be_led(dogs), every dog in dogs { facts.dogs.has(dog) }
  claim facts.dogs.count((name, _) => dogs.has(name)) == dogs.size

  if dogs.last() is some(last) {
    each_member_counts_once(facts, dogs[..dogs.size - 1])
    prove every name: Name {
      dogs.has(name) == (name == last or dogs[..dogs.size - 1].has(name))
    }
  }
}

// ## The harm that these rules are there to prevent

// Wherever two foes have got to on their routes, they aren't together, unless neither has moved.
pub proof fn walked_foes_never_meet(
  board: Board,
  one: Clearance,
  other: Clearance,
  space: SpaceId,
) {
  require board.clearances.has(one), board.clearances.has(other)
  require any dog in other.dogs { has_foe(board.facts, one.dogs, dog) }
  claim if goes_into(one, space) { space != other.from and not goes_into(other, space) }
}

// No member of a group is led into a space with a foe, whether that's beside it or waiting there.
pub proof fn no_member_meets_a_foe(
  board: Board,
  clearance: Clearance,
  space: SpaceId,
  member: Name,
  foe: Name,
) {
  require board.clearances.has(clearance), goes_into(clearance, space)
  require clearance.dogs.has(member), are_foes(board.facts, member, foe)
  claim not clearance.dogs.has(foe) and board.facts.dogs.get(foe)?.space != space
}

// If a dog is staying in a yard that someone is cleared to leave, a handler is staying with it.
pub proof fn no_dog_is_left_alone(board: Board, clearance: Clearance, yard: SpaceId, name: Name) {
  require board.clearances.has(clearance), goes_out_of(clearance, yard)
  require board.site.spaces.get(Int(yard)) is some(room) and room.kind is :yard(_)
  require board.facts.dogs.get(name)?.space == yard
  require every other in board.clearances { not other.dogs.has(name) }
  claim any handler, space in board.facts.handlers {
    space == yard and every other in board.clearances { other.handler != handler }
  }
}

// ## The same, at any moment while the routes are being walked

// `inside` is the cleared handlers who are in the space at that moment, with their dogs.
pub spec fn could_be_inside(clearances: [Clearance], space: SpaceId, inside: Set<Name>) -> Bool {
  every clearance in clearances {
    if inside.has(clearance.handler) { visits(clearance, space) }
  }
}

pub spec fn dogs_then(
  facts: Facts,
  clearances: [Clearance],
  space: SpaceId,
  inside: Set<Name>,
) -> Int {
  dogs_staying(facts, clearances, space)
    + clearances.sum(one => if inside.has(one.handler) { one.dogs.size } else { 0 })
}

pub spec fn handlers_then(
  facts: Facts,
  clearances: [Clearance],
  space: SpaceId,
  inside: Set<Name>,
) -> Int {
  handlers_staying(facts, clearances, space)
    + clearances.count(clearance => inside.has(clearance.handler))
}

// Wherever the others have got to, a yard has enough handlers once a handler has left it, and once
// one has come in with more dogs than they may watch. No other step can make a yard worse.
pub proof fn no_walk_understaffs_a_yard(
  board: Board,
  index: Int,
  yard: SpaceId,
  ratio: Int,
  inside: Set<Name>,
) {
  require 0 <= index < board.clearances.size, could_be_inside(board.clearances, yard, inside)
  require board.site.spaces.get(Int(yard)) is some(room)
    and room.kind is :yard(limit)
    and limit == ratio

  spec clearance = board.clearances[index]
  spec has_left = goes_out_of(clearance, yard) and not inside.has(clearance.handler)
  claim if has_left or (goes_into(clearance, yard) and clearance.dogs.size > ratio) {
    dogs_then(board.facts, board.clearances, yard, inside)
      <= ratio * handlers_then(board.facts, board.clearances, yard, inside)
  }

  prove is_staffed_for(board.site.value, board.facts, board.clearances, clearance, yard)
  only_extra_dogs_need_help(board.clearances, yard, ratio, inside)
  only_extra_dogs_need_help(board.clearances.without(index), yard, ratio, inside)
}

proof fn only_extra_dogs_need_help(
  clearances: [Clearance],
  yard: SpaceId,
  ratio: Int,
  inside: Set<Name>,
) {
  require could_be_inside(clearances, yard, inside)
  claim clearances.sum(one => if inside.has(one.handler) { one.dogs.size } else { 0 })
    <= ratio * clearances.count(clearance => inside.has(clearance.handler))
      + extra_dogs_visiting(clearances, yard, ratio)

  if clearances.size > 0 {
    only_extra_dogs_need_help(clearances[..clearances.size - 1], yard, ratio, inside)
  }
}

// Wherever the others have got to, a space that dogs are cleared into isn't over its capacity.
pub proof fn no_walk_overfills_a_space(
  board: Board,
  clearance: Clearance,
  space: SpaceId,
  inside: Set<Name>,
) {
  require board.clearances.has(clearance), clearance.dogs.size > 0, goes_into(clearance, space)
  require could_be_inside(board.clearances, space, inside)
  claim has_room(board.site.value, space, dogs_then(board.facts, board.clearances, space, inside))

  the_peak_is_never_passed(board.facts, board.clearances, space, inside)
}

proof fn the_peak_is_never_passed(
  facts: Facts,
  clearances: [Clearance],
  space: SpaceId,
  inside: Set<Name>,
) {
  require are_in_place(facts, clearances), could_be_inside(clearances, space, inside)
  claim dogs_then(facts, clearances, space, inside) <= peak_dogs(facts, clearances, space)
  decreases clearances.size

  if clearances.size > 0 {
    the_peak_is_never_passed(facts, clearances.without(clearances.size - 1), space, inside)
    its_dogs_would_stay(facts, clearances, clearances.size - 1, space)
  }
}
