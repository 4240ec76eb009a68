// What a report has to do to the clearances, for claims only. These definitions share no code with
// `Clearance.progress` or board.stet.
import ./clearance { Clearance, EndReason }
import ./facts { Facts, Report }
import ./safety
import ./site { Site }

pub spec fn is_with_dogs(facts: Facts, route: Clearance) -> Bool {
  every dog in route.dogs {
    facts.dogs.get(dog)?.space == facts.handlers.get(route.handler)
  }
}

// Whether the route's own handler says that they've brought a dog that it doesn't cover.
spec fn is_joined(report: Report, route: Clearance) -> Bool {
  report is :handler_at(handler, _, brought)
    and handler == route.handler
    and any dog in brought { not route.dogs.has(dog) }
}

// The same handler's route with the same dogs, from where they are now to the same end. It's none
// if they've arrived, left the route, been parted or been joined, or if two of the dogs are now
// foes.
pub spec fn rest_of(facts: Facts, report: Report, route: Clearance) -> Clearance? {
  here = try facts.handlers.get(route.handler)
  if not is_with_dogs(facts, route) or not safety.get_along(facts, route.dogs) { return none }
  if is_joined(report, route) { return none }
  if here == route.from { return route }
  if here == route.to { return none }
  passed = try route.through.find(here)
  Clearance { ..route, from: here, through: route.through[passed + 1..] }
}

// The clearances that go on, oldest first. Each does if it's clear beside the older ones that do.
pub spec fn going_on(site: Site, facts: Facts, report: Report, routes: [Clearance]) -> [Clearance] {
  newest = routes.last() else return []
  older = going_on(site, facts, report, routes[..routes.size - 1])
  rest = rest_of(facts, report, newest) else return older
  if safety.is_clear(site, facts, older, rest) { older + [rest] } else { older }
}

// Whether a handler whose clearance a report has ended is given a true reason.
pub spec fn is_reason(facts: Facts, report: Report, route: Clearance, reason: EndReason) -> Bool {
  facts.handlers.get(route.handler) is some(here) and match reason {
    :arrived => is_with_dogs(facts, route) and here == route.to
    :off_route => here != route.from and not safety.goes_into(route, here)
    :separated => not is_with_dogs(facts, route)
    :foes => not safety.get_along(facts, route.dogs)
    :joined => is_joined(report, route)
      and is_with_dogs(facts, route)
      and (here == route.from or (route.through.has(here) and here != route.to))
    :blocked(_) => rest_of(facts, report, route) is not none
    :called_off(_) => false
  }
}

// ## The harm of canceling too much

spec fn can_all_be_led(routes: [Clearance]) -> Bool {
  every i in 0..routes.size {
    safety.can_be_led(routes[i].dogs)
      and every j in 0..i { safety.are_separate(routes[j], routes[i]) }
  }
}

// If the rest of a route doesn't go on, it would have broken a rule beside those that do.
pub proof fn no_safe_route_is_canceled(
  site: Site,
  facts: Facts,
  report: Report,
  routes: [Clearance],
) {
  require can_all_be_led(routes)
  claim every route in routes {
    if rest_of(facts, report, route) is some(rest) {
      going_on(site, facts, report, routes).has(rest)
        or not safety.are_safe(site, facts, going_on(site, facts, report, routes) + [rest])
    }
  } by {
    if rest_of(facts, report, route) is some(rest) {
      goes_on_if_safe(site, facts, report, routes, route, rest)
    }
  }
}

proof fn goes_on_if_safe(
  site: Site,
  facts: Facts,
  report: Report,
  routes: [Clearance],
  route: Clearance,
  rest: Clearance,
) {
  require can_all_be_led(routes), routes.has(route), rest_of(facts, report, route) == rest
  claim going_on(site, facts, report, routes).has(rest)
    or not safety.are_safe(site, facts, going_on(site, facts, report, routes) + [rest])

  spec earlier = routes[..routes.size - 1]
  spec older = going_on(site, facts, report, earlier)
  spec kept = going_on(site, facts, report, routes)
  if not kept.has(rest) and safety.are_safe(site, facts, kept + [rest]) {
    if routes[routes.size - 1] == route {
      // It's the newest, and a safe route would have been let through.
      safety.a_safe_route_is_clear(site, facts, older, rest)
    } else {
      // It would be safe without the newest too, so it would have gone on before that was judged.
      goes_on_if_safe(site, facts, report, earlier, route, rest)
      those_going_on_are_in_place(site, facts, report, routes)
      safety.fewer_routes_are_safe(site, facts, kept + [rest], older.size)
    }
  }
}

proof fn those_going_on_are_in_place(
  site: Site,
  facts: Facts,
  report: Report,
  routes: [Clearance],
) {
  require can_all_be_led(routes)
  claim safety.are_in_place(facts, going_on(site, facts, report, routes))
  claim every kept in going_on(site, facts, report, routes) {
    any route in routes { rest_of(facts, report, route) == kept }
  }

  if not routes.is_empty() {
    those_going_on_are_in_place(site, facts, report, routes[..routes.size - 1])
  }
}
