// The facts, and the clearances that are safe given those facts. `Board.admit` is the only way for
// a clearance to get onto the board, or to stay there after a report.
import ./clearance { Clearance, Ending, EndReason, Obstacle, Visit }
import ./facts { Facts, Report }
import ./refusal { Refusal }
import ./renaming
import ./renewal
import ./reports
import ./safety
import ./site { DogCount, Name, Site, SpaceId }

const max_group_size = 4

pub type ObstacleCount = Int where it >= 1
const every_obstacle = Int.max_value()

pub type Board {
  pub readonly site: Frozen<Site>,
  pub readonly facts: Facts,
  pub readonly clearances: List<Clearance> = [],  // The oldest is first.
}
  claim safety.are_on_site(@site.value, @facts)
  claim safety.are_in_place(@facts, @clearances)
  claim every clearance in @clearances { safety.can_be_walked(@site.value, clearance) }
  claim safety.keep_foes_apart(@facts, @clearances)
  claim safety.fit(@site.value, @facts, @clearances)
  claim safety.keep_yards_staffed(@site.value, @facts, @clearances)

pub fn Board.new(take site: Site, take facts: Facts) -> Board {
  proved require safety.are_on_site(site, facts)

  Board { site: Frozen.of(site), facts }
}

// ## What's in the way

// Finds what stops the same dogs from entering one space after another. Comparing two groups is too
// slow to do again in each space, so it remembers which of the board's clearances lead their foes.
pub type EntryCheck { board: read Board, dogs: [Name], leads_a_foe: List<Bool> }
  claim @leads_a_foe.size == @board.clearances.size
  claim every at, other in @board.clearances {
    @leads_a_foe[at] == any name in other.dogs { safety.has_foe(@board.facts, @dogs, name) }
  }

pub fn EntryCheck.new(board: Board, dogs: [Name]) -> EntryCheck {
  claim identical(result.board, board) and identical(result.dogs, dogs)
  claim never panics

  leads_a_foe =
    board.clearances.map(other => other.dogs.any(name => board.facts.is_foe_of_any(dogs, name)))
  EntryCheck { board, dogs, leads_a_foe }
}

// What stops dogs from being taken into a space. Handlers walk at their own pace, so a dog that's
// cleared into a space counts as being there already, and one that's cleared out as still there.
pub fn EntryCheck.obstacles(self, space: SpaceId) -> List<Obstacle> {
  proved require site.has_space(@board.site.value.spaces, space)
  claim never panics
  claim result.is_empty()
    == safety.may_enter(@board.site.value, @board.facts, @board.clearances, space, @dogs)
  claim every obstacle in result { safety.is_obstacle_on_site(@board.site.value, obstacle) }

  if @dogs.is_empty() { return [] }

  var obstacles = List<Obstacle>(), dog_count: Int = @dogs.size
  for name, other in @board.facts.dogs {
    invariant obstacles.is_empty() == every seen, found in @board.facts.dogs {
      _rest.has(seen) or found.space != space or not safety.has_foe(@board.facts, @dogs, seen)
    }

    if other.space != space { continue }
    dog_count += 1
    if @board.facts.is_foe_of_any(@dogs, name) { obstacles.push(:foe_inside(space, name)) }
  }

  for at, other in @board.clearances {
    invariant dog_count
      == safety.peak_dogs(@board.facts, @board.clearances[..at], space) + @dogs.size
    invariant obstacles.is_empty()
      == safety.is_free_of_foes(@board.facts, @board.clearances[..at], space, @dogs)

    if other.dogs.is_empty() or not other.enters(space) { continue }
    dog_count += other.dogs.size
    if not @leads_a_foe[at] { continue }
    for member, name in other.dogs {
      invariant obstacles.is_empty()
        == (safety.is_free_of_foes(@board.facts, @board.clearances[..at], space, @dogs)
          and every seen in other.dogs[..member] { not safety.has_foe(@board.facts, @dogs, seen) })

      if @board.facts.is_foe_of_any(@dogs, name) { obstacles.push(:foe_coming(space, name)) }
    }
  }

  capacity = @board.site.space(space).capacity
  if dog_count > capacity { obstacles.push(:full(space, dog_count - capacity)) }
  obstacles
}

// Whether a yard has too few staff for a handler's visit, with dogs or alone. The worst case is
// that everyone who is cleared to leave has gone, and nobody who is cleared to come has arrived,
// except that each group with extra dogs is there.
pub fn Board.lack_of_staff(
  self,
  space: SpaceId,
  visit: Visit,
  handler: Name,
  dogs: [Name],
) -> Obstacle? {
  proved require site.has_space(@site.value.spaces, space)
  claim never panics
  claim if result is some(obstacle) { safety.is_obstacle_on_site(@site.value, obstacle) }
  claim every wanted: Clearance {
    if wanted.handler == handler and wanted.dogs == dogs and safety.visits(wanted, space) {
      with_wanted = @clearances + [wanted]
      (result is none)
        == ((visit is :ending
            or safety.may_leave_yard(@site.value, @facts, with_wanted, space, dogs))
          and (visit is :starting
            or safety.may_enter_yard(@site.value, @facts, with_wanted, space, dogs)))
    }
  }

  :yard(dogs_per_handler) = @site.space(space).kind else return none
  own_extra = if visit is :starting { 0 } else { extra_dogs(dogs, dogs_per_handler) }
  if visit is :ending and own_extra == 0 { return none }

  others_extra = @clearances.sum(other => {
    extra = extra_dogs(other.dogs, dogs_per_handler)
    if extra > 0 and (other.from == space or other.enters(space)) { extra } else { 0 }
  })

  staying = @facts.dogs.count((name, other) => {
    other.space == space and not dogs.has(name) and not @is_led(name)
  })

  handlers = @facts.handlers.count((name, at) => {
    at == space and name != handler and not @is_cleared(name)
  })

  missing = (staying + others_extra + own_extra).ceil_div(dogs_per_handler) - handlers
  if missing > 0 { :understaffed(space, missing) } else { none }
}

// How many of these dogs their own handler may not watch.
fn extra_dogs(dogs: [Name], dogs_per_handler: DogCount) -> Int {
  max(dogs.size - dogs_per_handler, 0)
}

// What's in the way of a route, in the order that the handler would meet it. Every dog can be an
// obstacle in every space, so it may stop once it has found `enough`.
pub fn Board.obstacles(
  self,
  wanted: Clearance,
  enough: ObstacleCount = every_obstacle,
) -> List<Obstacle> {
  proved require safety.can_be_walked(@site.value, wanted)
  claim never panics
  claim result.is_empty() == safety.is_clear(@site.value, @facts, @clearances, wanted)
  claim every obstacle in result { safety.is_obstacle_on_site(@site.value, obstacle) }

  spec with_wanted = @clearances + [wanted]
  entry = EntryCheck(self, wanted.dogs)
  var obstacles = List<Obstacle>()
  if @lack_of_staff(wanted.from, :starting, wanted.handler, wanted.dogs) is some(obstacle) {
    obstacles.push(obstacle)
  }

  for at, space in wanted.through {
    invariant obstacles.is_empty()
      == (safety.may_leave_yard(@site.value, @facts, with_wanted, wanted.from, wanted.dogs)
        and every passed in wanted.through[..at] {
          safety.may_enter(@site.value, @facts, @clearances, passed, wanted.dogs)
            and safety.may_enter_yard(@site.value, @facts, with_wanted, passed, wanted.dogs)
            and safety.may_leave_yard(@site.value, @facts, with_wanted, passed, wanted.dogs)
        })

    if obstacles.size >= enough { return obstacles }
    obstacles.append(entry.obstacles(space))
    if @lack_of_staff(space, :passing, wanted.handler, wanted.dogs) is some(obstacle) {
      obstacles.push(obstacle)
    }
  }

  obstacles.append(entry.obstacles(wanted.to))
  if @lack_of_staff(wanted.to, :ending, wanted.handler, wanted.dogs) is some(obstacle) {
    obstacles.push(obstacle)
  }

  obstacles
}

// The dogs that count toward a space's capacity.
pub fn Board.dogs_using(self, space: SpaceId) -> List<Name> {
  inside = @facts.dogs.filter((_, dog) => dog.space == space).keys()
  coming = @clearances.flat_map(other => if other.enters(space) { other.dogs } else { [] })
  inside.sorted() + coming
}

pub fn Board.is_cleared(self, handler: Name) -> Bool {
  @clearances.any(clearance => clearance.handler == handler)
}

pub fn Board.is_led(self, dog: Name) -> Bool {
  @clearances.any(clearance => clearance.dogs.has(dog))
}

// ## Changes

// Returns where a move would start. The handler has to be with the dogs, and all have to be free
// and able to go together.
pub fn Board.start_of_move(self, handler: Name, dogs: [Name]) -> SpaceId {
  space = @facts.handlers.get(handler) else fail Refusal.no_such_handler
  if @is_cleared(handler) { fail Refusal.already_cleared }
  if dogs.size > max_group_size { fail Refusal.too_many }
  for at, name in dogs {
    if dogs[..at].has(name) { fail Refusal.same_dog }
    found = @facts.dogs.get(name) else fail Refusal.no_such_dog
    if @is_led(name) { fail Refusal.dog_taken }
    if found.space != space { fail Refusal.not_with_dog }
  }

  if @facts.has_foes_among(dogs) { fail Refusal.foes }
  space
}

// Adds the clearance if nothing is in its way. Returns what is, as `obstacles` does, so an empty
// list means that it was added.
pub fn Board.admit(
  edit self,
  wanted: Clearance,
  enough: ObstacleCount = every_obstacle,
) -> List<Obstacle> {
  // A clearance is refused only if it breaks a rule.
  claim succeeds
    == (safety.can_start(@facts, old @clearances, wanted)
      and safety.can_be_walked(@site.value, wanted))
  claim if succeeds {
    result.is_empty() == safety.is_clear(@site.value, @facts, old @clearances, wanted)
  }

  claim if succeeds {
    every obstacle in result { safety.is_obstacle_on_site(@site.value, obstacle) }
  }

  claim @clearances
    == if succeeds and result.is_empty() { old @clearances + [wanted] } else { old @clearances }
  claim identical(@facts, old @facts) and identical(@site, old @site)
  claim never panics

  if @start_of_move(wanted.handler, wanted.dogs) != wanted.from { fail Refusal.not_at_start }
  if not wanted.can_be_walked(@site.value) { fail Refusal.no_route }

  obstacles = @obstacles(wanted, enough)
  if obstacles.is_empty() {
    proof safety.what_is_clear_is_safe(@site.value, @facts, @clearances, wanted)
    @clearances.push(wanted)
  }

  obstacles
}

// Takes the report as true, and returns the clearances that it ends. The others have to be admitted
// again, oldest first, so if there's now room for only one of two, the older one goes on.
pub fn Board.record(edit self, report: Report) -> List<Ending> {
  proved require reports.is_on_site(@site.value, report)

  // Whether it's accepted doesn't depend on what it breaks.
  claim succeeds == reports.is_acceptable(old @facts, report)
  claim if succeeds { reports.is_recorded(old @facts, report, @facts) }

  // The same clearances go on from where their handlers are now, oldest first.
  spec previous = renaming.with_new_names(report, old @clearances)
  claim if succeeds {
    @clearances == renewal.going_on(@site.value, @facts, report, previous)
  }

  // What's left of a clearance is canceled only if it would break a rule beside those that go on.
  claim if succeeds {
    every clearance in previous {
      if renewal.rest_of(@facts, report, clearance) is some(rest) {
        @clearances.has(rest) or not safety.are_safe(@site.value, @facts, @clearances + [rest])
      }
    }
  }

  // A handler is told that their clearance has ended exactly when it has, and is told why.
  claim if succeeds {
    every clearance in old @clearances {
      @clearances.any(kept => kept.handler == clearance.handler)
        != result.any(ending => ending.handler == clearance.handler)
    }
  }

  claim if succeeds {
    every ending in result {
      any clearance in previous {
        clearance.handler == ending.handler
          and renewal.is_reason(@facts, report, clearance, ending.reason)
      }
    }
  }

  // The updates look up these spaces' names.
  claim if succeeds {
    every ending in result {
      if ending.reason is :blocked(obstacle) { safety.is_obstacle_on_site(@site.value, obstacle) }
    }
  }

  claim identical(@site, old @site)
  claim if fails { identical(self, old self) }
  claim never panics

  var facts = @facts
  facts.record(report)
  var earlier = replace(edit @clearances, [])
  @facts = facts

  // Even a rename can make a route unsafe, since the new name may have foes from an earlier stay.
  if report is :renamed(dog, new_name) {
    earlier = earlier.map(clearance => clearance.with_dog_renamed(dog, new_name))
  }

  var endings = List<Ending>()
  for at, clearance in earlier {
    // The clearances so far have been judged as if there were no newer ones.
    invariant @clearances == renewal.going_on(@site.value, @facts, report, earlier[..at])
    invariant every later in earlier[at..] {
      @facts.handlers.has(later.handler)
        and (every kept in @clearances { safety.are_separate(kept, later) })
        and every ending in endings { ending.handler != later.handler }
    }

    invariant every done in earlier[..at] {
      @clearances.any(kept => kept.handler == done.handler)
        != endings.any(ending => ending.handler == done.handler)
    }

    if @renew(report, clearance) is some(reason) {
      endings.push(Ending { handler: clearance.handler, reason })
    }
  }

  proof renewal.no_safe_clearance_is_canceled(@site.value, @facts, report, earlier)
  endings
}

// Admits what's left of a clearance, or returns why it has ended.
fn Board.renew(edit self, report: Report, clearance: Clearance) -> EndReason? {
  proved require @facts.handlers.has(clearance.handler),
    safety.can_be_walked(@site.value, clearance)
  proved require safety.can_be_led(clearance.dogs)
  proved require every kept in @clearances { safety.are_separate(kept, clearance) }
  claim if renewal.rest_of(@facts, report, clearance) is some(rest)
      and safety.is_clear(@site.value, @facts, old @clearances, rest) {
    result is none and @clearances == old @clearances + [rest]
  } else {
    result is some(reason)
      and renewal.is_reason(@facts, report, clearance, reason)
      and @clearances == old @clearances
  }

  claim if result is some(:blocked(obstacle)) { safety.is_obstacle_on_site(@site.value, obstacle) }
  claim identical(@facts, old @facts) and identical(@site, old @site)
  claim never panics

  match clearance.progress(@facts, report) {
    :ended(reason) => reason
    :under_way(rest) => {
      obstacles = @admit(rest, enough: 1) catch _ {
        panic("the rest of a route is valid, as the route was")
      }

      :blocked(try obstacles.first())
    }
  }
}

// The handler and the dogs stay where they were last reported.
pub fn Board.cancel(edit self, handler: Name) {
  claim succeeds == (old @clearances).any(clearance => clearance.handler == handler)
  claim @clearances == (old @clearances).filter(clearance => clearance.handler != handler)
  claim identical(@facts, old @facts) and identical(@site, old @site)

  index =
    @clearances.find_where(clearance => clearance.handler == handler) else fail Refusal.not_cleared
  proof safety.canceling_keeps_yards_staffed(@site.value, @facts, @clearances, index)
  _ = @clearances.remove(index)
}
