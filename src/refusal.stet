// Why a command was refused. The handheld gets "ERR" and the case's name.
pub type Refusal =
  | unknown    // There's no such command.
  | arguments  // It has the wrong number of arguments.
  | bad_name
  | no_such_dog
  | no_such_handler
  | no_such_space
  | no_such_gate
  | no_such_pair
  | name_taken       // A boarded dog already has the new name.
  | wrong_gate       // The gate doesn't lead into that space.
  | same_dog         // A dog can't be kept apart from itself, or be in a group twice.
  | too_many         // There's no room for the new pairs, or a group has more than four dogs.
  | foes             // Two of a group's dogs must stay apart, or a dog is paired with its new name.
  | already_cleared  // A handler has one clearance at a time.
  | dog_taken        // Another handler is cleared to move the dog.
  | not_with_dog     // The handler and the dog are in different spaces.
  | not_at_start     // A saved route doesn't start where its handler is. No handheld gets this.
  | not_cleared      // The handler has no clearance to cancel.
  | already_there
  | no_route    // No gates lead there, however much is moved.
  | too_narrow  // Every route there has a space that's too small for the group.
  | blocked     // Something has to move first.
