// A clearance, and what can stand in its way.
import ./site { Name, SpaceId }

// Permission for a handler to go from where they are to another space, with a dog or alone. It
// holds what's left of the route, so a space is free for others as soon as it's been left behind.
pub data Clearance { handler: Name, dog: Name?, from: SpaceId, through: List<SpaceId>, to: SpaceId }

pub fn Clearance.enters(self, space: SpaceId) -> Bool { space == @to or @through.has(space) }

pub fn Clearance.path(self) -> List<SpaceId> { [@from] + @through + [@to] }

pub fn Clearance.leads(self, name: Name) -> Bool { @dog is some(dog) and dog == name }

// Something that has to change before a route can go into a space, or out of it.
pub type Obstacle =
  | foe_inside(space: SpaceId, dog: Name)
  | foe_coming(space: SpaceId, dog: Name)
  | full(space: SpaceId, excess_dogs: Int)
  | understaffed(space: SpaceId, missing_handlers: Int)
