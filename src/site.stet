// The building: its spaces, and the gates between them. It doesn't change while the server runs.
import json { Json }

pub const max_spaces = 2_000
pub const max_gates = 5_000
pub const max_shared_spaces = 200  // Passages and yards, which limits the length of a route.

// The name of a dog, a handler, a space or a gate.
pub type Name = Text where is_name(it), "must be 1 to 32 of a-z, 0-9 and -, and can't begin with -"

fn is_name(text: Str) -> Bool {
  1 <= text.size <= 32 and text[0] != '-' and text.bytes.all(c => c is 'a'..='z' | '0'..='9' | '-')
}

pub type DogCount = Int where 1 <= it <= 1_000

// The site file, as the operator writes it.
pub data Plan is Json {
  kennels: List<RoomPlan>,
  passages: List<RoomPlan>,
  yards: List<YardPlan>,
  gates: List<GatePlan>,
}

pub data RoomPlan { name: Name, capacity: DogCount }
pub data YardPlan { name: Name, capacity: DogCount, dogs_per_handler: DogCount }
pub data GatePlan { name: Name, between: (Name, Name) }

pub type PlanError =
  | too_large
  | repeated_space(Name)
  | repeated_gate(Name)
  | unknown_space(gate: Name, space: Name)
  | one_sided_gate(Name)

pub PlanError is Shown {
  fn text(self) -> LogLine {
    match self {
      :too_large => "a site may have {max_gates} gates and {max_spaces} spaces, of which {max_shared_spaces} may be passages or yards"
      :repeated_space(name) => "there's already a space called {name}"
      :repeated_gate(name) => "there's already a gate called {name}"
      :unknown_space(gate, space) => "the gate {gate} leads to {space}, which isn't in the file"
      :one_sided_gate(name) => "the gate {name} has the same space on both sides"
    }
  }
}

// A space's position in `Site.spaces`. It isn't saved or sent, since the site file may be edited.
pub type SpaceId = distinct Int

// Every site has this space, which has no gates. It's for a handler who is off duty or a dog that
// got out, so that there's always a true report to make.
pub const outside = SpaceId(0)

pub type Kind = kennel | passage | yard(dogs_per_handler: DogCount) | outside
pub data Space { name: Name, kind: Kind, capacity: Size }

// A gate can be passed in either direction.
pub data Gate { one_side: SpaceId, other_side: SpaceId }

pub fn Gate.opens_on(self, space: SpaceId) -> Bool { space == @one_side or space == @other_side }

pub type Site {
  pub readonly spaces: List<Space> = [Space { name: "outside", kind: :outside, capacity: 0 }],
  pub readonly gates: Map<Name, Gate> = Map(),
  space_ids: Map<Name, SpaceId> = Map.of_pairs([("outside", outside)]),
  gate_names: Map<(SpaceId, SpaceId), Name> = Map(),
}
  claim has_space(@spaces, outside)
  claim every name, id in @space_ids { @spaces.get(Int(id))?.name == name }
  claim every index, space in @spaces { @space_ids.get(space.name) == SpaceId(index) }
  claim every _, gate in @gates {
    has_space(@spaces, gate.one_side)
      and has_space(@spaces, gate.other_side)
      and @gate_names.has((gate.one_side, gate.other_side))
      and @gate_names.has((gate.other_side, gate.one_side))
  }
  claim every sides, name in @gate_names {
    @gates.get(name) is some(gate) and joins(gate, sides.0, sides.1)
  }

pub spec fn has_space(spaces: [Space], id: SpaceId) -> Bool { 0 <= Int(id) < spaces.size }

pub spec fn joins(gate: Gate, one: SpaceId, other: SpaceId) -> Bool {
  (gate.one_side == one and gate.other_side == other)
    or (gate.one_side == other and gate.other_side == one)
}

pub fn Site.new(plan: Plan) -> Site {
  shared_spaces = plan.passages.size + plan.yards.size
  if shared_spaces > max_shared_spaces
      or plan.kennels.size + shared_spaces > max_spaces
      or plan.gates.size > max_gates {
    fail PlanError.too_large
  }

  var site = Site {}
  for kennel in plan.kennels { site.add_space(kennel.name, :kennel, kennel.capacity) }
  for passage in plan.passages { site.add_space(passage.name, :passage, passage.capacity) }
  for yard in plan.yards {
    site.add_space(yard.name, :yard(yard.dogs_per_handler), yard.capacity)
  }

  for gate in plan.gates { site.add_gate(gate) }

  site
}

fn Site.add_space(edit self, name: Name, kind: Kind, capacity: Size) {
  if @space_ids.has(name) { fail PlanError.repeated_space(name) }
  @space_ids[name] = SpaceId(@spaces.size)
  @spaces.push(Space { name, kind, capacity })
}

fn Site.add_gate(edit self, gate: GatePlan) {
  if @gates.has(gate.name) { fail PlanError.repeated_gate(gate.name) }
  one_side = @side_of(gate, gate.between.0)
  other_side = @side_of(gate, gate.between.1)
  if one_side == other_side { fail PlanError.one_sided_gate(gate.name) }
  @gates[gate.name] = Gate { one_side, other_side }
  for sides in [(one_side, other_side), (other_side, one_side)] {
    if not @gate_names.has(sides) { @gate_names[sides] = gate.name }
  }
}

fn Site.side_of(self, gate: GatePlan, space: Name) -> SpaceId {
  id = @find(space)
  if id is some(side) and side != outside { return side }
  fail PlanError.unknown_space(gate.name, space)
}

pub fn Site.find(self, name: Str) -> SpaceId? {
  claim if result is some(id) { has_space(@spaces, id) and @spaces[Int(id)].name == name }
  claim every index, space in @spaces {
    if space.name == name { result == SpaceId(index) }
  }

  @space_ids.get(try Name.of(name))
}

pub fn Site.space(self, id: SpaceId) -> read Space {
  @spaces.get(Int(id)) else panic("a SpaceId comes from this site")
}

pub fn Site.name_of(self, id: SpaceId) -> Str { @space(id).name }

// If several gates join the two spaces, this is the first in the file.
pub fn Site.gate_between(self, from: SpaceId, to: SpaceId) -> Name? {
  claim (result is not none) == any _, gate in @gates { joins(gate, from, to) }
  claim if result is some(name) { @gates.get(name) is some(gate) and joins(gate, from, to) }

  @gate_names.get((from, to))
}
