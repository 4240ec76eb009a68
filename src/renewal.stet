// What a report has to do to the clearances, for claims only. These definitions share no code with
// `Clearance.progress` or board.stet.
import ./clearance { Clearance, EndReason }
import ./facts { Facts, Report }
import ./safety
import ./site { Site }

pub spec fn is_with_dogs(facts: Facts, clearance: Clearance) -> Bool {
  every dog in clearance.dogs {
    facts.dogs.get(dog)?.space == facts.handlers.get(clearance.handler)
  }
}

// Whether the clearance's own handler says that they've brought a dog that it doesn't cover.
spec fn is_joined(report: Report, clearance: Clearance) -> Bool {
  report is :handler_at(handler, _, brought)
    and handler == clearance.handler
    and any dog in brought { not clearance.dogs.has(dog) }
}

// The same handler's clearance with the same dogs, from where they are now to the same end. It's
// none if they've arrived, left the route, been parted or been joined, or if two of the dogs are
// now foes.
pub spec fn rest_of(facts: Facts, report: Report, clearance: Clearance) -> Clearance? {
  here = try facts.handlers.get(clearance.handler)
  if not is_with_dogs(facts, clearance) or not safety.get_along(facts, clearance.dogs) {
    return none
  }

  if is_joined(report, clearance) { return none }
  if here == clearance.from { return clearance }
  if here == clearance.to { return none }
  passed = try clearance.through.find(here)
  Clearance { ..clearance, from: here, through: clearance.through[passed + 1..] }
}

// The clearances that go on, oldest first. Each does if it's clear beside the older ones that do.
pub spec fn going_on(
  site: Site,
  facts: Facts,
  report: Report,
  clearances: [Clearance],
) -> [Clearance] {
  newest = clearances.last() else return []
  older = going_on(site, facts, report, clearances[..clearances.size - 1])
  rest = rest_of(facts, report, newest) else return older
  if safety.is_clear(site, facts, older, rest) { older + [rest] } else { older }
}

// Whether a handler whose clearance a report has ended is given a true reason.
pub spec fn is_reason(
  facts: Facts,
  report: Report,
  clearance: Clearance,
  reason: EndReason,
) -> Bool {
  facts.handlers.get(clearance.handler) is some(here) and match reason {
    :arrived => is_with_dogs(facts, clearance) and here == clearance.to
    :off_route => here != clearance.from and not safety.goes_into(clearance, here)
    :separated => not is_with_dogs(facts, clearance)
    :foes => not safety.get_along(facts, clearance.dogs)
    :joined => is_joined(report, clearance)
      and is_with_dogs(facts, clearance)
      and (here == clearance.from or (clearance.through.has(here) and here != clearance.to))
    :blocked(_) => rest_of(facts, report, clearance) is not none
    :called_off(_) => false
  }
}

// ## The harm of canceling too much

spec fn can_all_be_led(clearances: [Clearance]) -> Bool {
  every i in 0..clearances.size {
    safety.can_be_led(clearances[i].dogs)
      and every j in 0..i { safety.are_separate(clearances[j], clearances[i]) }
  }
}

// If the rest of a clearance doesn't go on, it would have broken a rule beside those that do.
pub proof fn no_safe_clearance_is_canceled(
  site: Site,
  facts: Facts,
  report: Report,
  clearances: [Clearance],
) {
  require can_all_be_led(clearances)
  claim every clearance in clearances {
    if rest_of(facts, report, clearance) is some(rest) {
      going_on(site, facts, report, clearances).has(rest)
        or not safety.are_safe(site, facts, going_on(site, facts, report, clearances) + [rest])
    }
  } by {
    if rest_of(facts, report, clearance) is some(rest) {
      goes_on_if_safe(site, facts, report, clearances, clearance, rest)
    }
  }
}

proof fn goes_on_if_safe(
  site: Site,
  facts: Facts,
  report: Report,
  clearances: [Clearance],
  clearance: Clearance,
  rest: Clearance,
) {
  require can_all_be_led(clearances),
    clearances.has(clearance),
    rest_of(facts, report, clearance) == rest
  claim going_on(site, facts, report, clearances).has(rest)
    or not safety.are_safe(site, facts, going_on(site, facts, report, clearances) + [rest])

  spec earlier = clearances[..clearances.size - 1]
  spec older = going_on(site, facts, report, earlier)
  spec kept = going_on(site, facts, report, clearances)
  if not kept.has(rest) and safety.are_safe(site, facts, kept + [rest]) {
    if clearances[clearances.size - 1] == clearance {
      // It's the newest, and a safe clearance would have been let through.
      safety.what_is_safe_is_clear(site, facts, older, rest)
    } else {
      // It would be safe without the newest too, so it would have gone on before that was judged.
      goes_on_if_safe(site, facts, report, earlier, clearance, rest)
      those_going_on_are_in_place(site, facts, report, clearances)
      safety.fewer_clearances_are_safe(site, facts, kept + [rest], older.size)
    }
  }
}

proof fn those_going_on_are_in_place(
  site: Site,
  facts: Facts,
  report: Report,
  clearances: [Clearance],
) {
  require can_all_be_led(clearances)
  claim safety.are_in_place(facts, going_on(site, facts, report, clearances))
  claim every kept in going_on(site, facts, report, clearances) {
    any clearance in clearances { rest_of(facts, report, clearance) == kept }
  }

  if not clearances.is_empty() {
    those_going_on_are_in_place(site, facts, report, clearances[..clearances.size - 1])
  }
}
