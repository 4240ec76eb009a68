// A clearance, what can stand in its way, and how it can end.
import ./facts { Facts, Report }
import ./renaming
import ./renewal
import ./safety
import ./site { Name, Site, SpaceId }

// Permission for a handler to go from where they are to another space, with dogs or alone. It
// holds what's left of the route, so a space is free for others as soon as it's been left behind.
pub data Clearance {
  handler: Name,
  dogs: List<Name>,  // In the order of the request.
  from: SpaceId,
  through: List<SpaceId>,
  to: SpaceId,
}

// `path` is the route's spaces, from first to last.
pub fn Clearance.new(handler: Name, dogs: [Name], path: [SpaceId]) -> Clearance {
  require path.size >= 2

  last = path.size - 1
  Clearance { handler, dogs, from: path[0], through: path[1..last], to: path[last] }
}

pub fn Clearance.enters(self, space: SpaceId) -> Bool { space == @to or @through.has(space) }

pub fn Clearance.with_dog_renamed(self, dog: Name, new_name: Name) -> Clearance {
  claim result == renaming.renamed(self, dog, new_name)

  Clearance { ..self, dogs: @dogs.map(name => if name == dog { copy new_name } else { copy name }) }
}

// What a route does in one of its spaces.
pub type Visit = starting | passing | ending

pub fn Clearance.path(self) -> List<SpaceId> { [@from] + @through + [@to] }

// Whether the route follows the gates, without cutting through a kennel.
pub fn Clearance.can_be_walked(self, site: Site) -> Bool {
  claim result == safety.can_be_walked(site, self)
  claim never panics

  path = @path()
  for i in 1..path.size {
    invariant every j in 1..i { safety.are_joined(site, path[j - 1], path[j]) }

    if site.gate_between(path[i - 1], path[i]) is none { return false }
  }

  not @through.any(space => site.space(space).kind is :kennel)
}

// Something that has to change before a route can go into a space, or out of it.
pub type Obstacle =
  | foe_inside(space: SpaceId, dog: Name)
  | foe_coming(space: SpaceId, dog: Name)
  | full(space: SpaceId, excess_dogs: Int)
  | understaffed(space: SpaceId, missing_handlers: Int)

pub fn Obstacle.space(self) -> SpaceId {
  match self {
    :foe_inside(space, _) | :foe_coming(space, _) | :full(space, _) | :understaffed(space, _) =>
      space
  }
}

pub data Ending { handler: Name, reason: EndReason }

pub type EndReason =
  | arrived
  | off_route  // The handler is somewhere that isn't on what was left of the route.
  | separated  // A dog isn't where the handler is.
  | foes       // Two of its dogs must now stay apart.
  | joined     // The handler has passed a gate with a dog that it doesn't cover.
  | blocked(Obstacle)
  | called_off(by: Name)

pub type Progress = under_way(Clearance) | ended(EndReason)

// Compares the route with where the handler and the dogs are after the report. They may be several
// gates further on, since a report can be forgotten.
pub fn Clearance.progress(self, facts: Facts, report: Report) -> Progress {
  claim match result {
    :under_way(rest) => renewal.rest_of(facts, report, self) == rest
    :ended(reason) => renewal.rest_of(facts, report, self) is none
      and renewal.is_reason(facts, report, self, reason)
  }

  here = facts.handlers.get(@handler) else panic("a handler never leaves the roster")
  if @dogs.any(dog => facts.dogs.get(dog)?.space != here) { return :ended(:separated) }
  if facts.has_foes_among(@dogs) { return :ended(:foes) }

  var rest = self
  if here != @from {
    if here == @to { return :ended(:arrived) }
    reached = @through.find(here) else return :ended(:off_route)
    rest = Clearance { ..self, from: here, through: @through[reached + 1..] }
  }

  if @is_joined(report) { :ended(:joined) } else { :under_way(rest) }
}

// Nothing holds the route for a dog that has been picked up, so it's unsafe even with no foe ahead.
fn Clearance.is_joined(self, report: Report) -> Bool {
  :handler_at(handler, _, with_dogs) = report else return false
  handler == @handler and with_dogs.any(dog => not @dogs.has(dog))
}
