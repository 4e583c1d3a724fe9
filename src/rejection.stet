// Why a request was rejected. The client gets "ERR" and the case's name.
pub type Rejection =
  | unknown_command
  | wrong_argument_count
  | bad_name
  | bad_number
  | no_such_run  // It was never opened, or it's closed.
