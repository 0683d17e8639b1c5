// Why a request was refused. The client gets "ERR", the case's name and the explanation.
pub table Refusal | explanation: Str {
  unknown_command | "that isn't a command"
  bad_arguments   | "the command has too few or too many arguments"
  bad_name        | "a name is 1 to 64 letters, digits, dots, dashes or underscores"
  bad_channels    | "a run has 1 to 8192 channels"
  bad_gap         | "a gap is a whole number of milliseconds, from 1 to 10^15"
  bad_time        | "a time is a whole number of milliseconds, from 0 to 10^15"
  bad_intensity   | "an intensity is a number from -10^12 to 10^12"
  bad_wait        | "a wait is a whole number of milliseconds, from 0 to 3600000"
  no_such_run     | "no run has that name"
  run_exists      | "a run already has that name"
  run_closed      | "the run is closed"
  run_open        | "the run has to be closed first"
  wrong_channels  | "the scan doesn't have one intensity for each of the run's channels"
  sample_exists   | "the run already has a sample with that name"
  blank_exists    | "the run already has a blank at that time"
  too_early       | "the scan is earlier than the run's last blank"
  too_late        | "the blank is more than the run's gap after its last blank"
  no_such_blank   | "the run has no blank, or its last one has another time"
  blank_in_use    | "a released result rests on the blank, and can't be changed"
  no_such_sample  | "the run has no sample with that name"
  too_many_waits  | "the sample is still held, and no more requests can wait until some are answered"
  run_full        | "a run has at most 100000 samples"
  server_full     | "the server is short of memory until a closed run is forgotten"
  not_saved       | "the change couldn't be saved to the disk, so it wasn't made"
}
