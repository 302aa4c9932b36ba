// Why a request was refused. The station gets "error" and the case's name.
pub type Refusal =
  | unknown_command
  | bad_arguments  // There are too many or too few, or one is malformed or out of range.
  | no_room        // The gap has no more labels.
