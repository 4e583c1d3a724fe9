// Starts and ends drains, which let a queued recalibration through in a busy cell.
part of state

pub fn State.is_draining(self, name: Name) -> Bool { @drains.has(@leader_of(name)) }

// Drains the frame and all that are tied to it. Returns false if nothing is queued for it.
pub fn State.drain(edit self, name: Name) -> Bool {
  frame = @frame(name)
  if frame.current == frame.latest { return false }
  if not @is_draining(name) { @drains.insert(@leader_of(name), Drain {}) }
  true
}

pub fn State.undrain(edit self, name: Name) {
  _ = @frame(name)
  @drains.remove(@leader_of(name))
}
