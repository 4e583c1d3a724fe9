// Why a request was rejected. The client gets "ERR" and the case's name.
pub type Rejection = unknown_command | wrong_argument_count | bad_name
