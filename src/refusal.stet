// Why a command was refused. The handheld gets "ERR" and the case's name.
pub type Refusal =
  | no_such_dog
  | no_such_handler
  | no_such_pair
  | same_dog         // A dog can't be kept apart from itself.
  | too_many         // There's no room for another dog's name, or for another pair.
  | already_cleared  // A handler has one clearance at a time.
  | dog_taken        // Another handler is cleared to move the dog.
  | not_with_dog     // The handler and the dog are in different spaces.
  | not_at_start     // The route doesn't start where the handler is.
  | not_cleared      // The handler has no clearance to cancel.
  | already_there
  | no_route  // No gates lead there, however much is moved.
