// What staff have told the server: where everyone is, and which dogs must stay apart. These are
// facts and not permissions, so nothing here asks whether they're safe.
import ./refusal { Refusal }
import ./renaming
import ./reports
import ./site { Name, SpaceId }

pub const max_pairs = 10_000

// A solo dog is kept from every other dog. A new one is solo until someone says that it may mix, so
// that it's safe before its pairs have been entered.
pub data Dog { space: SpaceId, is_solo: Bool = true }

// Two dogs that must stay apart, in the order of their names.
pub type Pair = (Name, Name)

pub data Facts {
  dogs: Map<Name, Dog> = Map(),
  handlers: Map<Name, SpaceId> = Map(),
  // A pair outlasts a stay, so nobody has to remember it when a dog comes back. The pairs can be
  // most of a board, so its versions share them. A report may not have the memory to copy them.
  apart: Frozen<Set<Pair>> = Frozen.of(Set()),
}

pub type Report =
  | dog_at(dog: Name, space: SpaceId)
  | handler_at(handler: Name, space: SpaceId, with_dogs: List<Name>)
  | gone_home(dog: Name)
  | renamed(dog: Name, new_name: Name)
  | solo(dog: Name, is_solo: Bool)
  | keep_apart(one: Name, other: Name)
  | allow_together(one: Name, other: Name)

pub fn Facts.new(roster: [Name]) -> Facts {
  Facts { handlers: Map.of(roster, name => (name, site.outside)) }
}

pub fn Facts.record(edit self, report: Report) {
  claim succeeds == reports.is_acceptable(old self, report)
  claim if succeeds { reports.is_recorded(old self, report, self) }

  match report {
    :dog_at(dog, space) => @place_dog(dog, space)
    :handler_at(handler, space, with_dogs) => {
      if not @handlers.has(handler) { fail Refusal.no_such_handler }
      for dog in with_dogs { @place_dog(dog, space) }
      @handlers[handler] = space
    }
    :gone_home(dog) => if @dogs.swap_remove(dog) is none { fail Refusal.no_such_dog }
    :renamed(dog, new_name) => @rename(dog, new_name)
    :solo(name, is_solo) => {
      edit dog = @dogs.get(name) else fail Refusal.no_such_dog
      dog.is_solo = is_solo
    }
    :keep_apart(one, other) => @keep_apart(one, other)
    :allow_together(one, other) => {
      if not @apart.has(pair_of(one, other)) { fail Refusal.no_such_pair }
      _ = @apart.edit_value(pairs => pairs.swap_remove(pair_of(one, other)))
    }
  }
}

fn Facts.place_dog(edit self, name: Name, space: SpaceId) {
  if edit @dogs.get(name) is some(dog) {
    dog.space = space
    return
  }

  @dogs[name] = Dog { space }
}

fn Facts.rename(edit self, name: Name, new_name: Name) {
  dog = @dogs.get(name) else fail Refusal.no_such_dog
  if @dogs.has(new_name) { fail Refusal.name_taken }

  // A dog can't be paired with its own name, so it would lose that foe.
  if @apart.has(pair_of(name, new_name)) { fail Refusal.foes }

  pairs = @pairs_with_new_name(name, new_name)
  if pairs.size > max_pairs { fail Refusal.too_many }
  @apart = Frozen.of(pairs)
  @dogs.swap_remove(name)
  @dogs[new_name] = dog
}

// Every pair, and each of this dog's again under its new name. That name may already have some from
// an earlier stay.
fn Facts.pairs_with_new_name(self, name: Name, new_name: Name) -> Set<Pair> {
  spec expected = renaming.pairs_after_rename(self, name, new_name)
  claim every pair: Pair { result.has(pair) == expected.has(pair) }
  claim result.size == expected.size()

  var pairs = @apart.value
  for (one, other) in @apart.value {
    invariant every pair: Pair {
      pairs.has(pair)
        == (@apart.has(pair) or any seen in @apart.value {
          not _rest.has(seen) and renaming.carried_pair(seen, name, new_name) == pair
        })
    }

    foe = if one == name { other } else if other == name { one } else { continue }
    pairs.add(pair_of(new_name, foe))
  }

  proof pigeonhole(pairs.keys(), pair => pair, expected.keys())
  proof pigeonhole(expected.keys(), pair => pair, pairs.keys())
  pairs
}

fn Facts.keep_apart(edit self, one: Name, other: Name) {
  // If a misspelled name were accepted, the dog that was meant would go unprotected.
  if not @dogs.has(one) or not @dogs.has(other) { fail Refusal.no_such_dog }
  if one == other { fail Refusal.same_dog }

  pair = pair_of(one, other)
  if @apart.size >= max_pairs and not @apart.has(pair) { fail Refusal.too_many }
  _ = @apart.edit_value(pairs => pairs.add(pair))
}

fn pair_of(one: Name, other: Name) -> Pair {
  if one < other { (one, other) } else { (other, one) }
}

pub fn Facts.must_stay_apart(self, one: Name, other: Name) -> Bool {
  one != other
    and (@is_solo(one) or @is_solo(other) or @apart.has((one, other)) or @apart.has((other, one)))
}

pub fn Facts.is_foe_of_any(self, dogs: [Name], other: Name) -> Bool {
  dogs.any(dog => @must_stay_apart(dog, other))
}

pub fn Facts.has_foes_among(self, dogs: [Name]) -> Bool {
  dogs.any(dog => @is_foe_of_any(dogs, dog))
}

fn Facts.is_solo(self, name: Name) -> Bool { @dogs.get(name) is some(dog) and dog.is_solo }
