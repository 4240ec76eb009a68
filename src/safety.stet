// What it means for a set of clearances to be safe, in the spec's terms. These definitions are only
// for claims, and share no code with the checks in board.stet.
import ./board { Board }
import ./clearance { Clearance, Obstacle }
import ./facts { Facts }
import ./site { Name, Site, SpaceId, has_space, joins }

pub spec fn goes_into(route: Clearance, space: SpaceId) -> Bool {
  route.through.has(space) or route.to == space
}

pub spec fn goes_out_of(route: Clearance, space: SpaceId) -> Bool {
  route.from == space or route.through.has(space)
}

pub spec fn visits(route: Clearance, space: SpaceId) -> Bool {
  route.from == space or goes_into(route, space)
}

pub spec fn are_foes(facts: Facts, one: Name, other: Name) -> Bool {
  one != other
    and (facts.apart.has((one, other))
      or facts.apart.has((other, one))
      or (facts.dogs.get(one) is some(first) and first.is_solo)
      or (facts.dogs.get(other) is some(second) and second.is_solo))
}

pub spec fn has_foe(facts: Facts, dogs: [Name], other: Name) -> Bool {
  any dog in dogs { are_foes(facts, dog, other) }
}

pub spec fn get_along(facts: Facts, dogs: [Name]) -> Bool {
  every dog in dogs { not has_foe(facts, dogs, dog) }
}

// A handler leads four dogs at most, and names each once.
pub spec fn can_be_led(dogs: [Name]) -> Bool {
  dogs.size <= 4 and every i in 0..dogs.size {
    every j in 0..i { dogs[j] != dogs[i] }
  }
}

// No foe of any of the dogs is in the space, or is cleared to go into it.
pub spec fn is_free_of_foes(
  facts: Facts,
  routes: [Clearance],
  space: SpaceId,
  dogs: [Name],
) -> Bool {
  (every name, other in facts.dogs {
    if other.space == space { not has_foe(facts, dogs, name) }
  })
    and every route in routes {
      if goes_into(route, space) {
        every name in route.dogs { not has_foe(facts, dogs, name) }
      }
    }
}

// The most dogs that could be in the space at once.
pub spec fn peak_dogs(facts: Facts, routes: [Clearance], space: SpaceId) -> Int {
  facts.dogs.count((_, dog) => dog.space == space)
    + routes.sum(route => if goes_into(route, space) { route.dogs.size } else { 0 })
}

pub spec fn has_room(site: Site, space: SpaceId, dogs: Int) -> Bool {
  site.spaces.get(Int(space)) is some(room) and dogs <= room.capacity
}

pub spec fn dogs_staying(facts: Facts, routes: [Clearance], space: SpaceId) -> Int {
  facts.dogs.count(
    (name, dog) => dog.space == space and not routes.any(route => route.dogs.has(name))
  )
}

pub spec fn handlers_staying(facts: Facts, routes: [Clearance], space: SpaceId) -> Int {
  facts.handlers.count((name, at) => at == space and not routes.any(route => route.handler == name))
}

// The dogs beyond those that one handler may watch.
spec fn extra_dogs(dogs: [Name], ratio: Int) -> Int {
  if dogs.size > ratio { dogs.size - ratio } else { 0 }
}

spec fn extra_dogs_visiting(routes: [Clearance], yard: SpaceId, ratio: Int) -> Int {
  routes.sum(route => if visits(route, yard) { extra_dogs(route.dogs, ratio) } else { 0 })
}

// How many more dogs the handlers who stay could watch, beyond the dogs that stay and the extra
// dogs of every group whose route has the yard.
spec fn spare_watch(facts: Facts, routes: [Clearance], yard: SpaceId, ratio: Int) -> Int {
  ratio * handlers_staying(facts, routes, yard)
    - dogs_staying(facts, routes, yard)
    - extra_dogs_visiting(routes, yard, ratio)
}

// How many dogs one handler may watch, if the space is a yard.
spec fn dogs_per_handler(site: Site, space: SpaceId) -> Int? {
  :yard(ratio) = (try site.spaces.get(Int(space))).kind else return none
  ratio
}

// `dogs` are those of one of the routes. Its own extra dogs don't keep it from leaving.
pub spec fn may_leave_yard(
  site: Site,
  facts: Facts,
  routes: [Clearance],
  space: SpaceId,
  dogs: [Name],
) -> Bool {
  ratio = dogs_per_handler(site, space) else return true
  spare_watch(facts, routes, space, ratio) + extra_dogs(dogs, ratio) >= 0
}

pub spec fn may_enter_yard(
  site: Site,
  facts: Facts,
  routes: [Clearance],
  space: SpaceId,
  dogs: [Name],
) -> Bool {
  ratio = dogs_per_handler(site, space) else return true
  dogs.size <= ratio or spare_watch(facts, routes, space, ratio) >= 0
}

spec fn is_staffed_for(
  site: Site,
  facts: Facts,
  routes: [Clearance],
  route: Clearance,
  space: SpaceId,
) -> Bool {
  (if goes_out_of(route, space) { may_leave_yard(site, facts, routes, space, route.dogs) })
    and if goes_into(route, space) { may_enter_yard(site, facts, routes, space, route.dogs) }
}

pub spec fn starts_in_place(facts: Facts, route: Clearance) -> Bool {
  facts.handlers.get(route.handler) == route.from
    and can_be_led(route.dogs)
    and every name in route.dogs { facts.dogs.get(name)?.space == route.from }
}

pub spec fn are_on_site(site: Site, facts: Facts) -> Bool {
  (every _, dog in facts.dogs { has_space(site.spaces, dog.space) })
    and every _, space in facts.handlers { has_space(site.spaces, space) }
}

pub spec fn is_obstacle_on_site(site: Site, obstacle: Obstacle) -> Bool {
  match obstacle {
    :foe_inside(space, _) | :foe_coming(space, _) | :full(space, _) | :understaffed(space, _) =>
      has_space(site.spaces, space)
  }
}

pub spec fn spaces_of(route: Clearance) -> [SpaceId] { [route.from] + route.through + [route.to] }

pub spec fn are_joined(site: Site, one: SpaceId, other: SpaceId) -> Bool {
  any _, gate in site.gates { joins(gate, one, other) }
}

// A gate leads from each of the route's spaces to the next, and it cuts through no kennel. The
// other rules rest on this, since they say nothing of a space that a route leaves out.
pub spec fn can_be_walked(site: Site, route: Clearance) -> Bool {
  path = spaces_of(route)
  (every i in 1..path.size { are_joined(site, path[i - 1], path[i]) })
    and has_space(site.spaces, route.from)
    and has_space(site.spaces, route.to)
    and every space in route.through {
      site.spaces.get(Int(space)) is some(room) and room.kind is not :kennel
    }
}

pub spec fn are_separate(one: Clearance, other: Clearance) -> Bool {
  one.handler != other.handler and every dog in one.dogs { not other.dogs.has(dog) }
}

// ## The rules

// Each route starts where its handler and its dogs are, and nobody has two.
pub spec fn are_in_place(facts: Facts, routes: [Clearance]) -> Bool {
  every i in 0..routes.size {
    starts_in_place(facts, routes[i]) and every j in 0..i { are_separate(routes[j], routes[i]) }
  }
}

pub spec fn keep_foes_apart(facts: Facts, routes: [Clearance]) -> Bool {
  every route in routes {
    every space: SpaceId {
      if goes_into(route, space) { is_free_of_foes(facts, routes, space, route.dogs) }
    }
  }
}

pub spec fn fit(site: Site, facts: Facts, routes: [Clearance]) -> Bool {
  every route in routes {
    every space: SpaceId {
      if route.dogs.size > 0 and goes_into(route, space) {
        has_room(site, space, peak_dogs(facts, routes, space))
      }
    }
  }
}

pub spec fn keep_yards_staffed(site: Site, facts: Facts, routes: [Clearance]) -> Bool {
  every route in routes {
    every space: SpaceId { is_staffed_for(site, facts, routes, route, space) }
  }
}

pub spec fn are_safe(site: Site, facts: Facts, routes: [Clearance]) -> Bool {
  keep_foes_apart(facts, routes)
    and fit(site, facts, routes)
    and keep_yards_staffed(site, facts, routes)
}

// ## Adding a route

pub spec fn can_start(facts: Facts, routes: [Clearance], wanted: Clearance) -> Bool {
  starts_in_place(facts, wanted)
    and get_along(facts, wanted.dogs)
    and every route in routes { are_separate(route, wanted) }
}

pub spec fn may_enter(
  site: Site,
  facts: Facts,
  routes: [Clearance],
  space: SpaceId,
  dogs: [Name],
) -> Bool {
  dogs.size == 0
    or (is_free_of_foes(facts, routes, space, dogs)
      and has_room(site, space, peak_dogs(facts, routes, space) + dogs.size))
}

pub spec fn is_clear(site: Site, facts: Facts, routes: [Clearance], wanted: Clearance) -> Bool {
  every space: SpaceId {
    (if goes_into(wanted, space) { may_enter(site, facts, routes, space, wanted.dogs) })
      and is_staffed_for(site, facts, routes + [wanted], wanted, space)
  }
}

// `is_clear` asks no more than the rules do.
pub proof fn a_safe_route_is_clear(
  site: Site,
  facts: Facts,
  routes: [Clearance],
  wanted: Clearance,
) {
  require are_safe(site, facts, routes + [wanted])
  claim is_clear(site, facts, routes, wanted)
}

// It asks no less, either.
pub proof fn a_clear_route_is_safe(
  site: Site,
  facts: Facts,
  routes: [Clearance],
  wanted: Clearance,
) {
  require are_in_place(facts, routes), are_safe(site, facts, routes)
  require can_start(facts, routes, wanted), is_clear(site, facts, routes, wanted)
  claim are_in_place(facts, routes + [wanted])
  claim keep_foes_apart(facts, routes + [wanted])
  claim fit(site, facts, routes + [wanted])
  claim keep_yards_staffed(site, facts, routes + [wanted])

  spec all = routes + [wanted]
  prove are_in_place(facts, all)
  prove all.without(routes.size) == routes
  prove every route in routes {
    every space: SpaceId { is_staffed_for(site, facts, all, route, space) }
  } by {
    prove is_staffed_for(site, facts, routes, route, space)
    prove is_staffed_for(site, facts, all, wanted, space)
    if dogs_per_handler(site, space) is some(ratio) {
      what_a_route_takes(facts, all, routes.size, space, ratio)
    }
  }
}

// ## Removing a route

pub proof fn fewer_routes_are_safe(site: Site, facts: Facts, routes: [Clearance], index: Int) {
  require 0 <= index < routes.size, are_in_place(facts, routes), are_safe(site, facts, routes)
  claim are_in_place(facts, routes.without(index)) and are_safe(site, facts, routes.without(index))

  canceling_keeps_yards_staffed(site, facts, routes, index)
}

// The handler who now stays can watch the dogs that stay with them, except for extra ones, which
// were already counted.
pub proof fn canceling_keeps_yards_staffed(
  site: Site,
  facts: Facts,
  routes: [Clearance],
  index: Int,
) {
  require 0 <= index < routes.size
  require are_in_place(facts, routes), keep_yards_staffed(site, facts, routes)
  claim keep_yards_staffed(site, facts, routes.without(index))

  prove every space: SpaceId {
    if dogs_per_handler(site, space) is some(ratio) {
      spare_watch(facts, routes.without(index), space, ratio)
        >= spare_watch(facts, routes, space, ratio)
    }
  } by {
    if dogs_per_handler(site, space) is some(ratio) {
      what_a_route_takes(facts, routes, index, space, ratio)
    }
  }
}

// How much of a yard's spare watch one route uses. A group with extra dogs uses none where it
// starts, which is why it can be let out of there without harm to an older route.
proof fn what_a_route_takes(
  facts: Facts,
  routes: [Clearance],
  index: Int,
  yard: SpaceId,
  ratio: Int,
) {
  require 0 <= index < routes.size, are_in_place(facts, routes)

  spec route = routes[index]
  claim spare_watch(facts, routes.without(index), yard, ratio)
      - spare_watch(facts, routes, yard, ratio)
    == (if route.from == yard { ratio - route.dogs.size } else { 0 })
      + if visits(route, yard) { extra_dogs(route.dogs, ratio) } else { 0 }

  its_handler_would_stay(facts, routes, index, yard)
  its_dogs_would_stay(facts, routes, index, yard)
}

proof fn its_handler_would_stay(facts: Facts, routes: [Clearance], index: Int, space: SpaceId) {
  require 0 <= index < routes.size, are_in_place(facts, routes)
  claim handlers_staying(facts, routes.without(index), space)
    == handlers_staying(facts, routes, space) + if routes[index].from == space { 1 } else { 0 }

  spec handler = routes[index].handler
  prove every name: Name {
    routes.without(index).any(route => route.handler == name)
      == (name != handler and routes.any(route => route.handler == name))
  }
}

proof fn its_dogs_would_stay(facts: Facts, routes: [Clearance], index: Int, space: SpaceId) {
  require 0 <= index < routes.size, are_in_place(facts, routes)

  spec dogs = routes[index].dogs
  claim dogs_staying(facts, routes.without(index), space)
    == dogs_staying(facts, routes, space) + if routes[index].from == space { dogs.size } else { 0 }

  prove every name: Name {
    routes.without(index).any(route => route.dogs.has(name))
      == (not dogs.has(name) and routes.any(route => route.dogs.has(name)))
  }

  each_member_counts_once(facts, dogs)
}

proof fn each_member_counts_once(facts: Facts, dogs: [Name]) {
  require can_be_led(dogs), every dog in dogs { facts.dogs.has(dog) }
  claim facts.dogs.count((name, _) => dogs.has(name)) == dogs.size

  if dogs.last() is some(last) {
    each_member_counts_once(facts, dogs[..dogs.size - 1])
    prove every name: Name {
      dogs.has(name) == (name == last or dogs[..dogs.size - 1].has(name))
    }
  }
}

// ## The harm that these rules are there to prevent

// Wherever two foes have got to on their routes, they aren't together, unless neither has moved.
pub proof fn walked_foes_never_meet(
  board: Board,
  one: Clearance,
  other: Clearance,
  space: SpaceId,
) {
  require board.clearances.has(one), board.clearances.has(other)
  require any dog in other.dogs { has_foe(board.facts, one.dogs, dog) }
  claim if goes_into(one, space) { space != other.from and not goes_into(other, space) }
}

// No member of a group is led into a space with a foe, whether that's beside it or waiting there.
pub proof fn no_member_meets_a_foe(
  board: Board,
  route: Clearance,
  space: SpaceId,
  member: Name,
  foe: Name,
) {
  require board.clearances.has(route), goes_into(route, space)
  require route.dogs.has(member), are_foes(board.facts, member, foe)
  claim not route.dogs.has(foe) and board.facts.dogs.get(foe)?.space != space
}

// If a dog is staying in a yard that someone is cleared to leave, a handler is staying with it.
pub proof fn no_dog_is_left_alone(board: Board, route: Clearance, yard: SpaceId, name: Name) {
  require board.clearances.has(route), goes_out_of(route, yard)
  require board.site.spaces.get(Int(yard)) is some(room) and room.kind is :yard(_)
  require board.facts.dogs.get(name)?.space == yard
  require every other in board.clearances { not other.dogs.has(name) }
  claim any handler, space in board.facts.handlers {
    space == yard and every other in board.clearances { other.handler != handler }
  }
}

// ## The same, at any moment while the routes are being walked

// `inside` is the cleared handlers who are in the space at that moment, with their dogs.
pub spec fn could_be_inside(routes: [Clearance], space: SpaceId, inside: Set<Name>) -> Bool {
  every route in routes {
    if inside.has(route.handler) { visits(route, space) }
  }
}

pub spec fn dogs_then(facts: Facts, routes: [Clearance], space: SpaceId, inside: Set<Name>) -> Int {
  dogs_staying(facts, routes, space)
    + routes.sum(route => if inside.has(route.handler) { route.dogs.size } else { 0 })
}

pub spec fn handlers_then(
  facts: Facts,
  routes: [Clearance],
  space: SpaceId,
  inside: Set<Name>,
) -> Int {
  handlers_staying(facts, routes, space) + routes.count(route => inside.has(route.handler))
}

// Wherever the others have got to, a yard has enough handlers once a route has left it, and once
// one has come in with more dogs than its own handler may watch. No other step can make a yard
// worse.
pub proof fn no_walk_understaffs_a_yard(
  board: Board,
  index: Int,
  yard: SpaceId,
  ratio: Int,
  inside: Set<Name>,
) {
  require 0 <= index < board.clearances.size, could_be_inside(board.clearances, yard, inside)
  require board.site.spaces.get(Int(yard)) is some(room)
    and room.kind is :yard(limit)
    and limit == ratio

  spec route = board.clearances[index]
  spec has_left = goes_out_of(route, yard) and not inside.has(route.handler)
  claim if has_left or (goes_into(route, yard) and route.dogs.size > ratio) {
    dogs_then(board.facts, board.clearances, yard, inside)
      <= ratio * handlers_then(board.facts, board.clearances, yard, inside)
  }

  prove is_staffed_for(board.site.value, board.facts, board.clearances, route, yard)
  only_extra_dogs_need_help(board.clearances, yard, ratio, inside)
  only_extra_dogs_need_help(board.clearances.without(index), yard, ratio, inside)
}

proof fn only_extra_dogs_need_help(
  routes: [Clearance],
  yard: SpaceId,
  ratio: Int,
  inside: Set<Name>,
) {
  require could_be_inside(routes, yard, inside)
  claim routes.sum(route => if inside.has(route.handler) { route.dogs.size } else { 0 })
    <= ratio * routes.count(route => inside.has(route.handler))
      + extra_dogs_visiting(routes, yard, ratio)

  if routes.size > 0 {
    only_extra_dogs_need_help(routes[..routes.size - 1], yard, ratio, inside)
  }
}

// Wherever the others have got to, a space that dogs are cleared into isn't over its capacity.
pub proof fn no_walk_overfills_a_space(
  board: Board,
  route: Clearance,
  space: SpaceId,
  inside: Set<Name>,
) {
  require board.clearances.has(route), route.dogs.size > 0, goes_into(route, space)
  require could_be_inside(board.clearances, space, inside)
  claim has_room(board.site.value, space, dogs_then(board.facts, board.clearances, space, inside))

  the_peak_is_never_passed(board.facts, board.clearances, space, inside)
}

proof fn the_peak_is_never_passed(
  facts: Facts,
  routes: [Clearance],
  space: SpaceId,
  inside: Set<Name>,
) {
  require are_in_place(facts, routes), could_be_inside(routes, space, inside)
  claim dogs_then(facts, routes, space, inside) <= peak_dogs(facts, routes, space)
  decreases routes.size

  if routes.size > 0 {
    the_peak_is_never_passed(facts, routes.without(routes.size - 1), space, inside)
    its_dogs_would_stay(facts, routes, routes.size - 1, space)
  }
}
