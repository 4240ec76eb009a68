// What a report means, for claims only. These definitions share no code with facts.stet, and the
// limit on pairs is the one in README.md.
import ./facts { Dog, Facts, Pair, Report }
import ./renaming
import ./safety { are_foes }
import ./site { Name, Site, SpaceId, has_space }

pub spec fn is_on_site(site: Site, report: Report) -> Bool {
  if report is :dog_at(_, space) | :handler_at(_, space, _) {
    has_space(site.spaces, space)
  } else {
    true
  }
}

// Whether `pair` is how these two dogs are listed, whichever of them was named first.
pub spec fn is_pair_of(pair: Pair, one: Name, other: Name) -> Bool {
  pair.0 <= pair.1 and (pair == (one, other) or pair == (other, one))
}

pub spec fn is_listed(facts: Facts, one: Name, other: Name) -> Bool {
  facts.apart.has(if one <= other { (one, other) } else { (other, one) })
}

// Whether a report has to be accepted. That never depends on whether it's good news.
pub spec fn is_acceptable(facts: Facts, report: Report) -> Bool {
  match report {
    :dog_at(_, _) => true
    :handler_at(handler, _, _) => facts.handlers.has(handler)
    :gone_home(dog) | :solo(dog, _) => facts.dogs.has(dog)
    :renamed(dog, new_name) => facts.dogs.has(dog)
      and not facts.dogs.has(new_name)
      and not is_listed(facts, dog, new_name)
      and renaming.pairs_after_rename(facts, dog, new_name).size() <= 10_000
    :keep_apart(one, other) => facts.dogs.has(one)
      and facts.dogs.has(other)
      and one != other
      and (is_listed(facts, one, other) or facts.apart.size < 10_000)
    :allow_together(one, other) => is_listed(facts, one, other)
  }
}

// A dog's temper doesn't change when it moves, and a new dog is solo.
pub spec fn moved(dog: Dog?, space: SpaceId) -> Dog {
  Dog { space, is_solo: dog?.is_solo else true }
}

pub spec fn dog_after(facts: Facts, report: Report, name: Name) -> Dog? {
  before = facts.dogs.get(name)
  match report {
    :dog_at(dog, space) if dog == name => moved(before, space)
    :handler_at(_, space, dogs) if dogs.has(name) => moved(before, space)
    :gone_home(dog) | :renamed(dog, _) if dog == name => none
    :renamed(dog, new_name) if new_name == name => facts.dogs.get(dog)
    :solo(dog, is_solo) if dog == name => Dog { space: try before?.space, is_solo }
    else => before
  }
}

pub spec fn handler_after(facts: Facts, report: Report, name: Name) -> SpaceId? {
  match report {
    :handler_at(handler, space, _) if handler == name => space
    else => facts.handlers.get(name)
  }
}

pub spec fn has_pair_after(facts: Facts, report: Report, pair: Pair) -> Bool {
  match report {
    :keep_apart(one, other) if is_pair_of(pair, one, other) => true
    :allow_together(one, other) if is_pair_of(pair, one, other) => false
    :renamed(dog, new_name) => renaming.pairs_after_rename(facts, dog, new_name).has(pair)
    else => facts.apart.has(pair)
  }
}

// `after` has what the report says, and is otherwise the same as `before`.
pub spec fn is_recorded(before: Facts, report: Report, after: Facts) -> Bool {
  (every name: Name { after.dogs.get(name) == dog_after(before, report, name) })
    and (every name: Name {
      after.handlers.get(name) == handler_after(before, report, name)
    })
    and (if report is :renamed(_, _) {
      after.dogs.size == before.dogs.size and identical(after.handlers, before.handlers)
    })
    and every pair: Pair {
      after.apart.has(pair) == has_pair_after(before, report, pair)
    }
}

// ## The harm that a wrong record would do

// Two boarded foes are still foes, unless the report was `SOCIAL` for one or `ALLOW` for both.
pub proof fn foes_stay_foes(before: Facts, report: Report, after: Facts, one: Name, other: Name) {
  require is_acceptable(before, report), is_recorded(before, report, after)
  require are_foes(before, one, other), after.dogs.has(one), after.dogs.has(other)
  claim are_foes(after, one, other)
    or (report is :solo(dog, false) and (dog == one or dog == other))
    or (report is :allow_together(a, b) and ((a, b) == (one, other) or (b, a) == (one, other)))
}

// Being told that two dogs must stay apart makes them foes, and so does knowing nothing about one.
pub proof fn warnings_make_foes(
  before: Facts,
  report: Report,
  after: Facts,
  one: Name,
  other: Name,
) {
  require is_acceptable(before, report), is_recorded(before, report, after), one != other
  require report == :keep_apart(one, other)
    or report == :solo(one, true)
    or (after.dogs.has(one) and not before.dogs.has(one) and report is not :renamed(_, _))
  claim are_foes(after, one, other) and are_foes(after, other, one)
}
