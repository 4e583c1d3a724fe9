# Notes

## Rules that must always hold
1. A frame never moves under my running program. For as long as my run is open, it gets the same
   version of the frame, and of every frame that it's mounted on.
2. A recalibration becomes current only when no open run uses the old version.
3. My recalibration isn't lost or left waiting. It waits only while an open run uses its frame or one
   that's tied to it, and I can see which runs those are.
4. A frame's version rises by one with each recalibration that takes effect, and a version number
   always means the same rotation and offset.
5. A frame's parent chain never forms a cycle, and always ends at the robot base.
6. What the server has confirmed is still true after a crash or a power failure.
7. A set takes effect whole. Nobody is ever given some of its frames from before it and others from
   after it, even across a crash.
8. Stored versions never use up the room that's kept for runs.
9. My run is only ever turned away to wait for older runs, so robots never wait for each other in a
   circle.
10. While my drain lasts, no run that's newer than those it waits for can prolong it, unless a set
    ties in that run's frames.
11. Once my removal is confirmed, nobody is given that frame unless I define it again, even after a
    crash.
12. Removing a frame changes no other frame, and no run.
13. A reply that needs nothing saved doesn't wait for the disk.
14. If the server says that it's listening, I can get the frames that my run holds, and close it.
15. However fast requests are refused, the log grows only slowly.

## Other rules

### Runs and recalibrations
- A run gets the version that's current when it first names the frame or one that's mounted on it,
  which may be newer than when it opened. If a recalibration is queued then, it waits for that run
  too, unless a drain turns the run away.
- Several runs may have the same program name.
- Several recalibrations may be queued for a frame. They take effect together, in order, so the
  version rises by their number and runs only ever get the last. There's no way to withdraw one, but
  a correction that's submitted while it's still queued keeps it from being served.
- A recalibration gets a new version even if its pose is the same as before.
- Recalibrating a parent moves its children relative to the base, but leaves their versions alone.
  The parent's stamp shows the change.
- A set ties only the frames that it names, and not their parents or children. It's whole for a run's
  whole life, and within any one reply. It can take effect between two `COMPOSE`s, or two pages of a
  listing, since those hold nothing back.

### Requests and replies
- Names and commands are case-sensitive. Frames are listed in byte order, and runs oldest first.
- A quaternion is scaled to unit length when it's submitted. Numbers in replies are plain decimals,
  rounded to nine places.
- The base is the identity, has no stamp and isn't listed.
- An idle connection stays open, unless the server is full and a new client needs its place. A
  request that has begun has 30 seconds to arrive.
- A client may send several requests at once. They're run in order, and each reply is sent as soon as
  it's ready. If the client hangs up without reading the replies, only the first few KB of a long
  batch may be run.

### Memory, the disk and the log
- All past versions are kept in memory, at about 200 bytes each.
- When memory is full, a run still gets the frames that it holds, and `CLOSE`, `DRAIN` and `UNDRAIN`
  still work. To leave room for that, memory counts as full at 70% of its limit, less 2 KB for each
  frame, 128 bytes for each use of a frame by a run, and 6 MB for busy clients. If those take more, a
  connection may be dropped with no reply, or a change may get `ERR maybe_saved`. Stations are refused
  sooner, and once one has been, they stay refused until there's 2 MB to spare.
- A cell at every limit needs about 172 MB, or 192 MB if all of its frames are tied.
- No room is kept for runs on the disk. If it fills, `OPEN` and a first `GET` get `ERR full` like any
  other change. A `CLOSE`, `DRAIN` or `UNDRAIN` that can't be saved is refused too, and a run whose
  `CLOSE` is refused stays open.
- Up to 128 `DEFINE`s, `REMOVE`s and recalibrations are saved at once, or one for each 2 MB of a
  memory limit under 256 MB, and the rest wait their turn. A robot's requests don't wait in that
  line. `OPEN`s that name several frames have a line of their own, and are saved four at a time.
- A mistake in a request, or a drain that turns a run away, isn't logged. The store's own lines about
  a failing disk, and about recovering from one, are logged once an hour.
