// The facts, and the clearances that are safe given those facts. `Board.admit` is the only way for
// a clearance to get onto the board, or to stay there after a report.
import ./clearance { Clearance, Ending, EndReason, Obstacle }
import ./facts { Facts, Report }
import ./refusal { Refusal }
import ./site { Name, Site, SpaceId }

pub type Board {
  pub readonly site: Frozen<Site>,
  pub readonly facts: Facts,
  pub readonly clearances: List<Clearance> = [],  // The oldest is first.
}

pub fn Board.new(take site: Site, take facts: Facts) -> Board {
  Board { site: Frozen.of(site), facts }
}

// ## What's in the way

// What stops a dog from being taken into a space. Handlers walk at their own pace, so a dog that's
// cleared into a space counts as being there already, and one that's cleared out as still there.
pub fn Board.obstacles_to_entering(self, space: SpaceId, dog: Name) -> List<Obstacle> {
  var obstacles = List<Obstacle>(), dog_count = 1
  for name, other in @facts.dogs {
    if other.space != space { continue }
    dog_count += 1
    if @facts.must_stay_apart(dog, name) { obstacles.push(:foe_inside(space, name)) }
  }

  for other in @clearances {
    name = other.dog else continue
    if not other.enters(space) { continue }
    dog_count += 1
    if @facts.must_stay_apart(dog, name) { obstacles.push(:foe_coming(space, name)) }
  }

  capacity = @site.space(space).capacity
  if dog_count > capacity { obstacles.push(:full(space, dog_count - capacity)) }
  obstacles
}

// What stops a handler from leaving a space, with a dog or alone. The worst case is that everyone
// who is cleared to leave has gone, and nobody who is cleared to come has arrived.
pub fn Board.obstacle_to_leaving(self, space: SpaceId, handler: Name, dog: Name?) -> Obstacle? {
  :yard(dogs_per_handler) = @site.space(space).kind else return none
  dogs = @facts.dogs.count((name, other) => {
    other.space == space and dog != name and not @is_led(name)
  })

  handlers = @facts.handlers.count((name, at) => {
    at == space and name != handler and not @is_cleared(name)
  })

  missing = dogs.ceil_div(dogs_per_handler) - handlers
  if missing > 0 { :understaffed(space, missing) } else { none }
}

// Everything that's in the way of a route, in the order that the handler would meet it.
pub fn Board.obstacles(self, wanted: Clearance) -> List<Obstacle> {
  var obstacles = List<Obstacle>()
  if @obstacle_to_leaving(wanted.from, wanted.handler, wanted.dog) is some(obstacle) {
    obstacles.push(obstacle)
  }

  for space in wanted.through {
    if wanted.dog is some(dog) { obstacles.append(@obstacles_to_entering(space, dog)) }
    if @obstacle_to_leaving(space, wanted.handler, wanted.dog) is some(obstacle) {
      obstacles.push(obstacle)
    }
  }

  if wanted.dog is some(dog) { obstacles.append(@obstacles_to_entering(wanted.to, dog)) }
  obstacles
}

// The dogs that count toward a space's capacity.
pub fn Board.dogs_using(self, space: SpaceId) -> List<Name> {
  inside = @facts.dogs.filter((_, dog) => dog.space == space).keys()
  coming = @clearances.filter_map(other => if other.enters(space) { other.dog } else { none })
  inside.sorted() + coming
}

pub fn Board.is_cleared(self, handler: Name) -> Bool {
  @clearances.any(clearance => clearance.handler == handler)
}

pub fn Board.is_led(self, dog: Name) -> Bool { @clearances.any(clearance => clearance.leads(dog)) }

// ## Changes

// Returns where a move would start. The handler has to be with the dog, and both have to be free.
pub fn Board.start_of_move(self, handler: Name, dog: Name?) -> SpaceId {
  space = @facts.handlers.get(handler) else fail Refusal.no_such_handler
  if @is_cleared(handler) { fail Refusal.already_cleared }
  if dog is some(name) {
    found = @facts.dogs.get(name) else fail Refusal.no_such_dog
    if @is_led(name) { fail Refusal.dog_taken }
    if found.space != space { fail Refusal.not_with_dog }
  }

  space
}

// Adds the clearance if nothing is in its way. Returns what is, so an empty list means that it was
// added.
pub fn Board.admit(edit self, wanted: Clearance) -> List<Obstacle> {
  if @start_of_move(wanted.handler, wanted.dog) != wanted.from { fail Refusal.not_at_start }

  obstacles = @obstacles(wanted)
  if obstacles.is_empty() { @clearances.push(wanted) }
  obstacles
}

// Takes the report as true, and returns the clearances that it ends. The others have to be admitted
// again, oldest first, so if there's now room for only one of two, the older one goes on.
pub fn Board.record(edit self, report: Report) -> List<Ending> {
  var facts = @facts
  facts.record(report)
  earlier = replace(edit @clearances, [])
  @facts = facts

  var endings = List<Ending>()
  for clearance in earlier {
    if @renew(clearance) is some(reason) {
      endings.push(Ending { handler: clearance.handler, reason })
    }
  }

  endings
}

// Admits what's left of a clearance, or returns why it has ended.
fn Board.renew(edit self, clearance: Clearance) -> EndReason? {
  match clearance.progress(@facts) {
    :ended(reason) => reason
    :under_way(rest) => {
      obstacles = @admit(rest) catch _ { panic("no two clearances share a handler or a dog") }
      :blocked(try obstacles.first())
    }
  }
}

// The handler and the dog stay where they were last reported.
pub fn Board.cancel(edit self, handler: Name) {
  index =
    @clearances.find_where(clearance => clearance.handler == handler) else fail Refusal.not_cleared
  _ = @clearances.remove(index)
}
