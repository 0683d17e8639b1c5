// Why a request was refused. The client gets "ERR", the case's name and the explanation.
pub table Refusal | explanation: Str {
  unknown_command | "that isn't a command"
  bad_arguments   | "the command has too few or too many arguments"
  bad_name        | "a name is 1 to 64 letters, digits, dots, dashes or underscores"
  bad_channels    | "a run has 1 to 8192 channels"
  run_exists      | "a run already has that name"
}
