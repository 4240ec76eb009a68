// Why a command was refused. The handheld gets "ERR" and the case's name.
pub type Refusal =
  | no_such_dog
  | no_such_handler
  | no_such_pair
  | same_dog  // A dog can't be kept apart from itself.
  | too_many  // There's no room for another dog's name, or for another pair.
