import ./names { Name }

// Why a request was rejected. The client gets "ERR" and the case's name.
pub type Rejection =
  | unknown_command
  | wrong_argument_count
  | bad_name
  | bad_number
  | bad_offset    // A coordinate is too large.
  | bad_rotation  // The quaternion isn't of unit length.
  | no_such_run   // It was never opened, or it's closed.
  | no_such_frame
  | frame_exists
  | repeated_frame  // A set names a frame twice.
  | base_is_fixed   // The base has no versions, and can't be recalibrated or removed.
  | too_deep        // The frame's parent chain would be too long.
  | has_children    // Another frame is mounted on the one to be removed.
  | in_use          // A run uses the frame to be removed, or a recalibration is queued for it.

// A drain of this frame has turned a run away. The client gets "ERR draining" and the frame.
pub data Draining { frame: Name }
