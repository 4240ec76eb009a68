// What staff have told the server, worked out from their commands as README.md describes them. It
// never sees the server's answers, so the server can't teach it a mistake.
import ./model { Handheld }

pub data Ledger {
  dogs: Map<Text, Text> = Map(),
  solo: Set<Text> = Set(),
  staff: Map<Text, Text> = Map(),
  apart: Set<Text> = Set(),
}

pub fn shown_on(handheld: Handheld) -> Ledger {
  Ledger { dogs: handheld.dogs, solo: handheld.solo, staff: handheld.staff, apart: handheld.apart }
}

// Returns whether the server has to accept the report. Its gate and its space have to be real.
pub fn Ledger.write_down(edit self, sender: Str, line: Str) -> Bool {
  match line.words().list() {
    ["DOG", dog, space] => @put_dog(dog, space)
    ["STAFF", handler, space] if @staff.has(handler) => @staff[handler] = space
    ["PASSED", _, space, dogs] => {
      @staff[sender] = space
      if dogs != "-" {
        for dog in dogs.split(',') { @put_dog(dog, space) }
      }
    }
    ["HOME", dog] if @dogs.has(dog) => {
      @dogs.swap_remove(dog)
      @solo.swap_remove(dog)
    }
    ["RENAME", dog, name] if @apart.has(pair(dog, name)) => return false
    ["RENAME", dog, name] if @dogs.has(dog) and not @dogs.has(name) => @rename(dog, name)
    ["SOLO", dog] if @dogs.has(dog) => @solo.add(dog)
    ["SOCIAL", dog] if @dogs.has(dog) => @solo.swap_remove(dog)
    ["APART", one, other] if one != other and @dogs.has(one) and @dogs.has(other) =>
      @apart.add(pair(one, other))
    ["ALLOW", one, other] if @apart.has(pair(one, other)) => @apart.swap_remove(pair(one, other))
    else => return false
  }

  true
}

fn Ledger.put_dog(edit self, dog: Str, space: Str) {
  if not @dogs.has(dog) { @solo.add(dog) }
  @dogs[dog] = space
}

fn Ledger.rename(edit self, dog: Str, name: Str) {
  space = @dogs.swap_remove(dog) else panic("the dog is boarded")
  @dogs[name] = space
  if @solo.swap_remove(dog) { @solo.add(name) }
  for listed in @apart.keys() {
    both = listed.words().list()
    if both.has(dog) {
      @apart.add(pair(name, if both[0] == dog { both[1] } else { both[0] }))
    }
  }
}

fn pair(one: Str, other: Str) -> Text {
  if one < other { "{one} {other}" } else { "{other} {one}" }
}
