import ./example

fn with_gate(name: Name, one_side: Name, other_side: Name) -> Site {
  var plan = example.plan()
  plan.gates.push(GatePlan { name, between: (one_side, other_side) })
  Site(plan)
}

fn rooms(prefix: Str, count: Size) -> List<RoomPlan> {
  List.filled_by(count, i => RoomPlan { name: "{prefix}{i}", capacity: 1 })
}

test "a name is short, and has one spelling" {
  expect is_name(each("a", "k-9", "7", "abcdefghijklmnopqrstuvwxyz012345"))
  expect not is_name(each("", "-", "-a", "Rex", "a b", "é", "abcdefghijklmnopqrstuvwxyz0123456"))
}

test "a space is found by its name" {
  site = example.site()
  expect site.find("outside") == outside and site.find("attic") is none
  expect site.find("meadow") is some(id)
    and site.space(id) == Space { name: "meadow", kind: :yard(2), capacity: 6 }
}

test "a gate has its own name, and joins two spaces in the file" {
  expect with_gate("new", "k1", "k2").gates.size == 12
  expect with_gate("red-gate", "k1", "k2") fails :repeated_gate("red-gate")
  expect with_gate("new", "k1", "attic") fails :unknown_space("new", "attic")
  expect with_gate("new", "outside", "k1") fails :unknown_space("new", "outside")
  expect with_gate("new", "k1", "k1") fails :one_sided_gate("new")
}

test "two spaces can't share a name" {
  var plan = example.plan()
  name: Name = each("k1", "meadow", "outside")
  plan.passages.push(RoomPlan { name, capacity: 1 })
  expect Site(plan) fails :repeated_space(_)
}

test "a site can be as large as the limits, and no larger" {
  gates = List.filled_by(5_000, i => GatePlan { name: "g{i}", between: ("k0", "p0") })
  largest = Plan { kennels: rooms("k", 1_800), passages: rooms("p", 200), yards: [], gates }
  expect Site(largest).spaces.size == 2_001

  extra_gate = GatePlan { name: "extra", between: ("k0", "p0") }
  expect Site(Plan { ..largest, gates: gates + [extra_gate] }) fails :too_large
  expect Site(Plan { ..largest, kennels: rooms("k", 1_801) }) fails :too_large
  expect Site(Plan {
    ..largest,
    kennels: rooms("k", 1),
    passages: rooms("p", 201),
  }) fails :too_large
}

test "the gate between two spaces is the first in the file, from either side" {
  site = with_gate("second-door", "hall", "k1")
  (k1, k2, hall) = (example.at("k1"), example.at("k2"), example.at("hall"))
  expect site.gate_between(k1, hall) == "k1-door" and site.gate_between(hall, k1) == "k1-door"
  expect site.gate_between(k1, k2) is none
}
