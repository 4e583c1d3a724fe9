// Composes chains of frames into one transform.
import server/store
import ./names { Name }
import ./poses { Pose }
import ./state { lineage, Stamp, State }

// A pose, and the versions of all the frames that went into it.
pub data Transform { pose: Pose, stamps: List<Stamp> }

// The product of these versions' poses, with the first one applied first.
pub spec fn composed(calibrations: store.Table<(Name, Int), Pose>, chain: [Stamp]) -> Pose {
  last = chain.last() else return Pose.identity()
  pose = calibrations.row((last.frame, last.version)) else Pose.identity()
  pose.times(composed(calibrations, chain[..chain.size - 1]))
}

// The pose that goes toward the base by the stamps before `turn`, and away from it by the rest.
spec fn up_and_down(
  calibrations: store.Table<(Name, Int), Pose>,
  stamps: [Stamp],
  turn: Int,
) -> Pose {
  composed(calibrations, stamps[turn..]).inverse().times(composed(calibrations, stamps[..turn]))
}

// The reply that's made of the current versions of a frame and of all that it's mounted on.
pub spec fn current_answer(state: State, frame: Name) -> [u8] {
  stamps = lineage(state.frames, frame)
  "OK {format(Transform { pose: composed(state.calibrations, stamps), stamps })}"
}

// Each frame in `chain` is followed by its parent. Returns the pose of the first frame, relative to
// the parent of the last.
pub fn along(state: State, chain: [Stamp]) -> Transform {
  proved require if state.has_every_pose() {
    every stamp in chain { state.has_pose(stamp) }
  }

  claim identical(result.pose, composed(state.calibrations, chain)) and result.stamps == chain

  var pose = Pose.identity()
  for stamp in chain { pose = state.pose(stamp).times(pose) }

  Transform { pose, stamps: chain }
}

// Returns the current pose of `frame`, relative to `reference`.
pub fn between(state: State, frame: Name, reference: Name) -> Transform {
  claim succeeds == (state.is_known(frame) and state.is_known(reference))

  // A queued version is never served, and nor is a past one.
  claim if succeeds {
    every stamp in result.stamps { state.frames.row(stamp.frame)?.current == stamp.version }
  }

  // The pose is made of the versions that are stamped on it, and of nothing else.
  claim if succeeds {
    any turn in 0..=result.stamps.size {
      identical(result.pose, up_and_down(state.calibrations, result.stamps, turn))
    }
  }

  var frame_chain = state.chain(frame), reference_chain = state.chain(reference)

  // The ancestors that they share would cancel out, so the answer doesn't depend on them.
  while not frame_chain.is_empty() and frame_chain.last() == reference_chain.last() {
    _ = frame_chain.pop()
    _ = reference_chain.pop()
  }

  up = along(state, frame_chain)
  down = along(state, reference_chain)
  pose = down.pose.inverse().times(up.pose)
  spec turn = up.stamps.size
  stamps = up.stamps + down.stamps
  prove stamps[..turn] == frame_chain and stamps[turn..] == reference_chain
  Transform { pose, stamps }
}

pub fn format(transform: Transform) -> Text {
  poses.format(transform.pose) + format_stamps(transform.stamps)
}

// Each stamp has a space before it.
pub fn format_stamps(stamps: [Stamp]) -> Text {
  var text = ""
  for stamp in stamps { text.add(" {stamp.frame}@{stamp.version}") }
  text
}
