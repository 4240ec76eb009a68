// Everything that's claimed about RENAME. It's for claims only, and its definitions share no code
// with facts.stet or clearance.stet.
import ./board { Board }
import ./clearance { Clearance }
import ./commands
import ./facts { Dog, Facts, Pair, Report }
import ./renewal
import ./reports { is_acceptable, is_listed, is_recorded }
import ./safety
import ./site { Name, Site, SpaceId }

// ## What a rename does to the pairs and the clearances

// The pair that a dog's new name gets for one that its old name is in.
pub spec fn carried_pair(pair: Pair, dog: Name, new_name: Name) -> Pair? {
  if pair.0 != dog and pair.1 != dog { return none }
  foe = if pair.0 == dog { pair.1 } else { pair.0 }
  if foe < new_name { (foe, new_name) } else { (new_name, foe) }
}

pub spec fn pairs_after_rename(facts: Facts, dog: Name, new_name: Name) -> SpecSet<Pair> {
  opaque

  claim every pair: Pair {
    result.has(pair)
      == (facts.apart.has(pair)
        or any listed in facts.apart { carried_pair(listed, dog, new_name) == pair })
  }

  pairs = facts.apart.keys()
  SpecSet.of(pairs + pairs.filter_map(pair => carried_pair(pair, dog, new_name)))
}

// The same clearance, with the same order of dogs.
pub spec fn renamed(clearance: Clearance, dog: Name, new_name: Name) -> Clearance {
  Clearance {
    ..clearance,
    dogs: clearance.dogs.map(name => if name == dog { new_name } else { name }),
  }
}

// The clearances, with the names that their dogs have after the report.
pub spec fn with_new_names(report: Report, clearances: [Clearance]) -> [Clearance] {
  :renamed(dog, new_name) = report else return clearances
  clearances.map(clearance => renamed(clearance, dog, new_name))
}

// ## A rename only changes a name

pub proof fn a_rename_moves_nobody(
  before: Board,
  sender: Name,
  line: Str,
  dog: Name,
  new_name: Name,
) {
  require line.words().list() is ["RENAME", dog_word, new_word]
    and dog_word == dog
    and new_word == new_name
  claim if commands.run(before, sender, line) returns outcome and outcome is :done(after, _) {
    after.facts.dogs.size == before.facts.dogs.size
      and after.facts.dogs.get(new_name) == before.facts.dogs.get(dog)
      and not after.facts.dogs.has(dog)
      and (every other: Name {
        other == dog
          or other == new_name
          or after.facts.dogs.get(other) == before.facts.dogs.get(other)
      })
      and every handler: Name {
        after.facts.handlers.get(handler) == before.facts.handlers.get(handler)
      }
  }
}

// Two dogs that were paired are paired under the names that they now have, whichever was renamed
// and whether the other is boarded or not. So they still are after any series of renames.
pub proof fn a_pair_outlasts_a_rename(
  before: Facts,
  dog: Name,
  new_name: Name,
  after: Facts,
  one: Name,
  other: Name,
) {
  require is_acceptable(before, :renamed(dog, new_name)),
    is_recorded(before, :renamed(dog, new_name), after)
  require one != other, is_listed(before, one, other)

  spec one_now = if one == dog { new_name } else { one }
  spec other_now = if other == dog { new_name } else { other }
  claim is_listed(after, one_now, other_now) and safety.are_foes(after, one_now, other_now)
}

// The same for dogs that are foes without a pair, because one of them is solo.
pub proof fn a_rename_loses_no_foe(
  before: Facts,
  dog: Name,
  new_name: Name,
  after: Facts,
  foe: Name,
) {
  require is_acceptable(before, :renamed(dog, new_name)),
    is_recorded(before, :renamed(dog, new_name), after)
  require safety.are_foes(before, dog, foe)

  // A solo dog counts as the foe of every name, so it can only take one that stands for no dog
  // that it has to avoid: one that's neither boarded nor paired with it.
  claim if foe == new_name {
    not before.dogs.has(foe) and not is_listed(before, dog, foe)
  } else {
    safety.are_foes(after, new_name, foe)
  }
}

// Any boarded dog that the new name was already paired with is a foe of this dog anyway.
pub spec fn adds_no_foe(facts: Facts, dog: Name, new_name: Name) -> Bool {
  every other, _ in facts.dogs {
    if facts.apart.has((new_name, other)) or facts.apart.has((other, new_name)) {
      other == dog or safety.are_foes(facts, dog, other)
    }
  }
}

// Every clearance goes on, with its route, its order of dogs and its age.
pub proof fn a_rename_stops_nobody(
  before: Board,
  sender: Name,
  line: Str,
  dog: Name,
  new_name: Name,
) {
  require line.words().list() is ["RENAME", dog_word, new_word]
    and dog_word == dog
    and new_word == new_name
  require adds_no_foe(before.facts, dog, new_name)
  claim if commands.run(before, sender, line) returns outcome and outcome is :done(after, _) {
    after.clearances == before.clearances.map(clearance => renamed(clearance, dog, new_name))
  }

  if commands.run(before, sender, line) returns outcome and outcome is :done(after, _) {
    every_clearance_goes_on(before, Rename {
      before: before.facts,
      dog,
      new_name,
      after: after.facts,
    })
  }
}

// ## Why a rename stops nobody

// Every clearance is admitted again after a rename, so these lemmas show that each rule in
// safety.stet still holds under the new name.

spec data Rename { before: Facts, dog: Name, new_name: Name, after: Facts }

spec fn Rename.report(self) -> Report { :renamed(@dog, @new_name) }

spec fn Rename.was_recorded(self) -> Bool {
  is_acceptable(@before, @report()) and is_recorded(@before, @report(), @after)
}

spec fn Rename.name_after(self, name: Name) -> Name {
  if name == @dog { @new_name } else { name }
}

spec fn Rename.clearances_after(self, clearances: [Clearance]) -> [Clearance] {
  with_new_names(@report(), clearances)
}

proof fn every_clearance_goes_on(board: Board, rename: Rename) {
  require identical(rename.before, board.facts),
    rename.was_recorded(),
    adds_no_foe(rename.before, rename.dog, rename.new_name)

  spec clearances = rename.clearances_after(board.clearances)
  claim renewal.going_on(board.site.value, rename.after, rename.report(), clearances) == clearances

  clearances_stay_in_place(rename, board.clearances)
  foes_stay_apart(rename, board.clearances)
  dogs_still_fit(board.site.value, rename, board.clearances)
  yards_stay_staffed(board.site.value, rename, board.clearances)
  safe_clearances_all_go_on(board.site.value, rename.after, rename.report(), clearances)
}

proof fn clearances_stay_in_place(rename: Rename, earlier: [Clearance]) {
  require rename.was_recorded(), safety.are_in_place(rename.before, earlier)
  claim safety.are_in_place(rename.after, rename.clearances_after(earlier))
}

proof fn foes_stay_apart(rename: Rename, earlier: [Clearance]) {
  require rename.was_recorded(), adds_no_foe(rename.before, rename.dog, rename.new_name)
  require safety.are_in_place(rename.before, earlier),
    safety.keep_foes_apart(rename.before, earlier)

  spec clearances = rename.clearances_after(earlier)
  claim safety.keep_foes_apart(rename.after, clearances)

  prove every one, _ in rename.before.dogs {
    every other, _ in rename.before.dogs {
      if safety.are_foes(rename.after, rename.name_after(one), rename.name_after(other)) {
        safety.are_foes(rename.before, one, other)
      }
    }
  }

  prove every at, clearance in earlier {
    every other, _ in rename.before.dogs {
      if safety.has_foe(rename.after, clearances[at].dogs, rename.name_after(other)) {
        safety.has_foe(rename.before, clearance.dogs, other)
      }
    }
  }
}

proof fn dogs_still_fit(site: Site, rename: Rename, earlier: [Clearance]) {
  require rename.was_recorded(), safety.fit(site, rename.before, earlier)

  spec clearances = rename.clearances_after(earlier)
  claim safety.fit(site, rename.after, clearances)

  prove every space: SpaceId {
    safety.peak_dogs(rename.after, clearances, space)
      <= safety.peak_dogs(rename.before, earlier, space)
  } by {
    no_count_rises(rename, (_, dog) => dog.space == space, (_, dog) => dog.space == space)
  }
}

proof fn yards_stay_staffed(site: Site, rename: Rename, earlier: [Clearance]) {
  require rename.was_recorded(), safety.are_in_place(rename.before, earlier)
  require safety.keep_yards_staffed(site, rename.before, earlier)

  spec clearances = rename.clearances_after(earlier)
  claim safety.keep_yards_staffed(site, rename.after, clearances)

  prove every name, _ in rename.before.dogs {
    clearances.any(clearance => clearance.dogs.has(rename.name_after(name)))
      == earlier.any(clearance => clearance.dogs.has(name))
  }

  prove every space: SpaceId {
    safety.dogs_staying(rename.after, clearances, space)
      <= safety.dogs_staying(rename.before, earlier, space)
  } by {
    no_count_rises(
      rename,
      (name, dog) => dog.space == space and not earlier.any(clearance => clearance.dogs.has(name)),
      (name, dog) => dog.space == space
        and not clearances.any(clearance => clearance.dogs.has(name)),
    )
  }

  prove every space: SpaceId {
    safety.handlers_staying(rename.after, clearances, space)
      == safety.handlers_staying(rename.before, earlier, space)
  }
}

// Each dog that's counted afterward was counted before, under the name that it had then.
proof fn no_count_rises(
  rename: Rename,
  was_counted: fn(Name, Dog) -> Bool,
  is_counted: fn(Name, Dog) -> Bool,
) {
  require rename.was_recorded()
  require every name, dog in rename.before.dogs {
    is_counted(rename.name_after(name), dog) == was_counted(name, dog)
  }

  claim rename.after.dogs.count(is_counted) <= rename.before.dogs.count(was_counted)

  spec then = rename.before.dogs.entry_list().filter(entry => was_counted(entry.key, entry.value))
  spec now = rename.after.dogs.entry_list().filter(entry => is_counted(entry.key, entry.value))
  spec names = then.map(entry => rename.name_after(entry.key))
  prove every name, dog in rename.before.dogs {
    if was_counted(name, dog) { names.has(rename.name_after(name)) }
  }

  prove every name, dog in rename.after.dogs {
    if is_counted(name, dog) { names.has(name) }
  } by {
    prove rename.before.dogs.get(if name == rename.new_name { rename.dog } else { name }) == dog
  }

  pigeonhole(now, entry => entry.key, names)
}

proof fn safe_clearances_all_go_on(
  site: Site,
  facts: Facts,
  report: Report,
  clearances: [Clearance],
) {
  require report is :renamed(_, _)
  require safety.are_in_place(facts, clearances), safety.are_safe(site, facts, clearances)
  claim renewal.going_on(site, facts, report, clearances) == clearances

  if clearances.last() is some(newest) {
    spec older = clearances[..clearances.size - 1]
    safety.fewer_clearances_are_safe(site, facts, clearances, clearances.size - 1)
    safe_clearances_all_go_on(site, facts, report, older)
    prove safety.is_free_of_foes(facts, clearances, newest.to, newest.dogs)
  }
}
