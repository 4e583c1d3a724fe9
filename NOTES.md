# Notes

## Open questions
- Should the limit on connections fall as memory fills? It's only fitted to the data at the start. So
  on a server that has filled since, thousands of connections could still take the memory that
  rule 14 needs.

## Rules that must always hold
1. A frame never moves under my running program. For as long as my run is open, it gets the same
   version of the frame, and of every frame that it's mounted on.
2. A recalibration becomes current only when no open run uses the old version.
3. My recalibration isn't lost or left waiting. It waits only while an open run uses its frame or one
   that's tied to it, and I can see which runs those are.
4. A frame's version rises by one with each recalibration that takes effect, and a version number
   always means the same rotation and offset.
5. A frame's parent chain never forms a cycle, and always ends at the robot base.
6. What the server has confirmed is still true after a crash or a power failure.
7. A set takes effect whole. Nobody is ever given some of its frames from before it and others from
   after it, even across a crash.
8. Stored versions never use up the room that's kept for runs.
9. My run is only ever turned away to wait for older runs, so robots never wait for each other in a
   circle.
10. While my drain lasts, no run that's newer than those it waits for can prolong it, unless a set
    ties in that run's frames.
11. Once my removal is confirmed, nobody is given that frame unless I define it again, even after a
    crash.
12. Removing a frame changes no other frame, and no run.
13. A reply that needs nothing saved doesn't wait for the disk.
14. If the server says that it's listening, I can get the frames that my run holds, and close it.
15. However fast requests are refused, the log grows only slowly.

## Other rules
- There's no sign-in, so anyone who can reach the port may recalibrate any frame and close any run.
- A run outlives its connection and a restart, because the robot may still be moving. So a controller
  that crashes holds its frames until someone closes its run.
- A run that first asks for a frame while a recalibration is queued gets the current version, and is
  waited for, unless a drain turns it away. So without a drain, runs that always overlap can hold a
  recalibration back for ever.
- A drain has no time limit. If it waits for a crashed controller's run, newer runs are turned away
  until someone closes that run or sends `UNDRAIN`.
- Room for runs is kept in memory only. If the disk fills first, `OPEN` and a first `GET` get
  `ERR full` like any other change.
- A `CLOSE` that can't be saved, as on a full disk, is refused, and the run stays open.
- Repeating an unanswered `RECALIBRATE`, `RECALIBRATE_SET` or `OPEN` may do it twice.
- A frame can be removed once nothing is mounted on it, no open run uses it and nothing is queued for
  it. It can only move to another parent by being removed and defined again.
- A name that's defined again goes on from its last version, because of rule 4. So that `DEFINE` gets
  `OK 3`, and not `OK 1`, if the frame was removed at version 2.
- All past versions are kept, in memory, at about 200 bytes each. That includes a removed frame's,
  which `VERSIONS` lists as `past` once its name is defined again.
- A run uses a frame from the first time that it names it or a frame mounted on it, in `OPEN` or
  `GET`. So unless `OPEN` named it, the run may get a version that became current after it opened.
- Several recalibrations may be queued for a frame. They take effect together, in order, so the
  version rises by their number and runs only ever get the last. There's no way to withdraw one, but
  a correction that's submitted while it's still queued keeps it from being served.
- A set is whole for a run's whole life, and within any one reply. It can take effect between two
  `COMPOSE`s, or two pages of a listing, since those hold nothing back.
- A set ties only the frames that it names, and not their parents or children.
- A recalibration gets a new version even if its pose is the same as before.
- Recalibrating a parent moves its children relative to the base, but leaves their versions alone.
  The parent's stamp shows the change.
- Run numbers count from 1, and are never used again. Several runs may have the same program name.
- Names and commands are case-sensitive. Frames are listed in byte order, and runs oldest first.
- A quaternion is scaled to unit length when it's submitted. Numbers in replies are plain decimals,
  rounded to nine places.
- The base is the identity, has no stamp and isn't listed.
- An idle connection stays open, unless the server is full and a new client needs its place. A
  request that has begun has 30 seconds to arrive.
- A client may send several requests at once. They're run in order, and each reply is sent as soon as
  it's ready. If the client hangs up without reading the replies, only the first few KB of a long
  batch may be run.
- Up to 128 `DEFINE`s, `REMOVE`s and recalibrations are saved at once, or one for each 2 MB of a
  memory limit under 256 MB, and the rest wait their turn. A robot's requests don't wait in that
  line. `OPEN`s that name several frames have a line of their own, and are saved four at a time.
- Rule 13 covers a `GET` of frames that the run holds, `COMPOSE`, the listings, a request that's
  refused as it arrives, and a `DRAIN` or `UNDRAIN` that changes nothing. They go by what has been
  saved, and not by a change that's still on its way to the disk.
- While the latest `DRAIN` or `UNDRAIN` is unconfirmed, the next one for any frame with a queue does
  wait for the disk, since it may have to overrule that one.
- When memory is full, a run still gets the frames that it holds, and can close. To leave room for
  that, memory counts as full at 70% of its limit, less 6 MB, 2 KB for each frame and 128 bytes for
  each use of a frame by a run. Stations are refused sooner still, as README.md says. A cell at every
  limit needs about 172 MB, or 192 MB if all of its frames are tied.
- `DRAIN` works when memory is full, as `UNDRAIN` does. Either is refused if it can't be saved.
- Once a station has been refused for memory, stations stay refused until there's 2 MB to spare.
- If memory is nearly full and busy clients take over 6 MB between them, a connection may be dropped
  with no reply, or a change may get `ERR maybe_saved`. Thousands of connections can also take the
  room that's kept for runs, until they close.
- A stop signal gives changes about 3 s to be saved. One that takes longer gets `ERR maybe_saved` or
  no reply, and the server then exits with code 143.
- A mistake in a request, or a drain that turns a run away, isn't logged. The store's own lines about
  a failing disk, and about recovering from one, are logged once an hour.
