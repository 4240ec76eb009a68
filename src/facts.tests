const hall = SpaceId(1)
const yard = SpaceId(2)

// Ann is on the roster, and Rex and Bo are in the hall and may mix.
fn two_dogs() -> Facts {
  var facts = Facts(["ann"])
  for dog in ["rex", "bo"] {
    facts.record(:dog_at(dog, hall))
    facts.record(:solo(dog, false))
  }

  facts
}

test "a new dog is kept from every other until someone says that it may mix" {
  var facts = two_dogs()
  facts.record(:dog_at("pip", hall))
  expect facts.must_stay_apart("pip", "rex") and facts.must_stay_apart("rex", "pip")
  expect not facts.must_stay_apart("pip", "pip")

  facts.record(:solo("pip", false))
  facts.record(:dog_at("pip", yard))
  expect not facts.must_stay_apart("pip", "rex")
}

test "a pair holds in both directions, and is still there when a dog comes back" {
  var facts = two_dogs()
  facts.record(:keep_apart("rex", "bo"))
  facts.record(:gone_home("bo"))
  facts.record(:dog_at("bo", hall))
  facts.record(:solo("bo", false))
  expect facts.must_stay_apart("rex", "bo") and facts.must_stay_apart("bo", "rex")

  facts.record(each(:allow_together("rex", "bo"), :allow_together("bo", "rex")))
  expect not facts.must_stay_apart("rex", "bo")
}

test "a handler starts outside, and takes only the dog that the report names" {
  var facts = two_dogs()
  expect facts.handlers["ann"] == site.outside
  facts.record(:handler_at("ann", yard, ["rex"]))
  expect facts.handlers["ann"] == yard
  expect facts.dogs["rex"].space == yard and facts.dogs["bo"].space == hall
}

test "a report about nobody is refused, and changes nothing" {
  var facts = two_dogs()
  expect facts.record(:handler_at("zed", yard, ["rex"])) fails :no_such_handler
  expect facts.record(:keep_apart("rex", "boo")) fails :no_such_dog
  expect facts.record(:keep_apart("boo", "rex")) fails :no_such_dog
  expect facts.record(:keep_apart("rex", "rex")) fails :same_dog
  expect facts.record(:allow_together("rex", "bo")) fails :no_such_pair
  expect facts.record(:solo("boo", true)) fails :no_such_dog
  expect facts.record(:gone_home("boo")) fails :no_such_dog
  expect facts == two_dogs()
}

test "at the limit on pairs, only a new pair is refused" {
  var facts = Facts([])
  for i in 0..1_000 { facts.record(:dog_at("d{i}", hall)) }
  for i in 0..100 {
    for j in 100..200 { facts.record(:keep_apart("d{i}", "d{j}")) }
  }

  expect facts.record(:keep_apart("d0", "d1")) fails :too_many
  facts.record(:keep_apart("d100", "d0"))
  facts.record(:dog_at("d0", yard))
  facts.record(:dog_at("extra", hall))
  expect facts.dogs["d0"].space == yard and facts.dogs["extra"].space == hall
}
