# Active Frame Broker
A TCP server that owns a robot cell's frame table. It serves version-stamped frames to robots, and holds a recalibration back while any open program run still uses the old frame.

    stet build
    tmp/main --listen 127.0.0.1:7400 --data data

Frames, open runs and drains are saved in the `--data` folder before each reply. There's no sign-in, so listen only on the cell's own network.

If the folder is missing or empty, the server starts with no frames, and gives out run numbers from 1 again. So after the first start, set `DATA_THERE=1`, and it will refuse to start without its data.

`STET_MEMORY=1G` sets its memory limit. **8 MB of that is kept for new runs,** which is about twice what 50 more open runs take if they use 100 frames each. Once only that much room is left, `DEFINE`, `REMOVE` and recalibrations get `ERR full` until the limit is raised, while `OPEN` and `GET` carry on. A folder that was filled by a build without this rule, or under a higher limit, may need 12 MB more to have that room.

## An example
Connect with any line-based client, such as `nc 127.0.0.1 7400`. The lines marked `>` are the ones to send.

    > DEFINE pallet base 500 0 0 0 0 0.7071 0.7071
    OK 1
    > DEFINE nest pallet 20 0 0 0 0 0 1
    OK 1
    > OPEN weld-door
    OK 1
    > GET 1 nest
    OK 500 20 0 0 0 0.707106781 0.707106781 nest@1 pallet@1
    > RECALIBRATE pallet 500.25 0 0 0 0 0.7071 0.7071
    OK 2 queued 1
    > GET 1 nest
    OK 500 20 0 0 0 0.707106781 0.707106781 nest@1 pallet@1
    > PENDING
    OK 1
    pallet 1 2 1
    > CLOSE 1
    OK
    > COMPOSE nest
    OK 500.25 20 0 0 0 0.707106781 0.707106781 nest@1 pallet@2

## Draining a frame
In a busy cell, a new run may always take a frame before the last one closes, so that its recalibration never takes effect. Drain the frame, and the runs that use it finish while newcomers wait for the new version. This goes on from the example above.

    > OPEN weld-door nest
    OK 2
    > RECALIBRATE pallet 501 0 0 0 0 0.7071 0.7071
    OK 3 queued 2
    > DRAIN pallet
    OK queued 2
    > OPEN glue-door nest
    ERR draining pallet
    > DRAINS
    OK 1
    pallet 2 3 2
    > CLOSE 2
    OK
    > OPEN glue-door nest
    OK 3
    > GET 3 nest
    OK 501 20 0 0 0 0.707106781 0.707106781 nest@1 pallet@3

- **A drain covers every frame that's tied to its frame,** including those that a later set ties to it. It lasts, even across a restart, until the queue takes effect or someone sends `UNDRAIN`. Later recalibrations queue as before.
- **It turns away a run that's newer than every run that it's waiting for at that moment.** That run's `GET` of a draining frame, or of any frame mounted on it, gets `ERR draining frame` at once. The run stays open, keeps the frames that it has and gains none, and should ask again later. Any other run is served, and waited for. `COMPOSE` and the listings are never turned away.
- **Name a program's frames in its `OPEN`,** so that the robot waits at home and not with a part in its gripper. The run's `GET`s of those frames are never turned away.

## Removing a frame
When a fixture leaves the cell, remove its frame, so that no program can be sent to where it used to be. Removing a frame and defining it again also moves it to another parent. This goes on from the example above.

    > REMOVE pallet
    ERR has_children
    > REMOVE nest
    ERR in_use
    > CLOSE 3
    OK
    > REMOVE nest
    OK
    > COMPOSE nest
    ERR no_such_frame
    > DEFINE nest base 300 0 0 0 0 0 1
    OK 2

- **A removed frame is unknown to every request,** even after a restart, and no longer counts toward the limit of 10,000. A listing still takes its name as `after`.
- **A name that's defined again goes on from its last version,** so that a stamp such as `nest@1` never means two poses. `VERSIONS` then lists the earlier versions as `past`, each relative to the parent that the frame had at the time. They stay in memory and on the disk, so don't count on a removal to make room there.

## The protocol
A request is one line of words, and the reply is `OK …` or `ERR word`.
- A *name* is 1 to 64 ASCII letters, digits, `_`, `-` or `.`. The robot base is `base`.
- A *pose* is `x y z qx qy qz qw`: an offset, and a unit quaternion with its real part last. It takes a point from the frame's coordinates to the other frame's, by rotating it and then adding the offset. Use one unit of length throughout.
- A *stamp* is `frame@version`. An answer has one for each frame that went into it, starting from the one that was asked for.

| Request | Reply | What it does |
|-|-|-|
| `DEFINE frame parent pose` | `OK version` | Adds a frame, whose pose is relative to its parent. The version is 1, unless the name has been removed before. |
| `REMOVE frame` | `OK` | Removes a frame, if nothing is mounted on it, no open run uses it and nothing is queued for it. It doesn't wait for any of those, and a refusal changes nothing. |
| `RECALIBRATE frame pose` | `OK version current` or `OK version queued run…` | Submits a new pose, relative to the parent. If it's queued, these are the runs that it's waiting for. |
| `RECALIBRATE_SET frame pose frame pose …` | `OK stamp… current` or `OK stamp… queued run…` | Submits 1 to 64 frames that were measured together, and have to take effect together. The stamps are their new versions, in the order given. A set is accepted whole, or changes nothing. |
| `OPEN program [frame…]` | `OK run` | Opens a run, which uses up to 64 named frames and their parent chains from the start. A name may be repeated, or be `base`. A refused `OPEN` opens nothing, and uses up no run number. The run stays open, on any connection, until it's closed. |
| `GET run frame` | `OK pose stamp…` | Gives the frame's pose relative to the base. From now on the run uses this frame, and every frame in its parent chain. |
| `CLOSE run` | `OK` | Closes a run. Recalibrations that were waiting only for it become current. |
| `DRAIN frame` | `OK queued run…` or `OK current` | Drains the frame, and names the runs that it's waiting for. If nothing is queued for it, nothing changes. |
| `UNDRAIN frame` | `OK` | Ends any drain of the frame and those that are tied to it, and leaves their queues and ties alone. |
| `COMPOSE frame [reference]` | `OK pose stamp…` | Gives the frame's current pose relative to any other frame, or to the base. It holds nothing back, so a robot should use `GET`. |

**A set ties its frames together** until it takes effect, even across a restart. If two waiting sets share a frame, all of their frames are tied. Everything that's queued for tied frames, by a set or by `RECALIBRATE`, becomes current in one step as soon as no open run uses any of them, and the ties then end. Until then, `queued` replies and `PENDING` name every run that uses any of them, oldest first.

A listing is `OK n` followed by n lines, 100 at most. If it's `OK 100 more`, ask again with the last line's first word as `after`.

| Listing | Each line |
|-|-|
| `FRAMES [after]` | frame, parent, current version, newest version, number of runs that use it |
| `VERSIONS frame [after]` | version, `past` or `current` or `queued`, pose relative to the parent |
| `PENDING [after]` | frame, current version, newest queued version, the runs that it's waiting for |
| `DRAINS [after]` | the same, for just the frames that are draining |
| `RUNS [after]` | run, program, number of frames that it uses |
| `USES run [after]` | frame, version |

| Error | Meaning |
|-|-|
| `wrong_argument_count`, `bad_name`, `bad_number` | The request is malformed, is a set of no frames, or is a set or an `OPEN` of over 64. |
| `bad_offset`, `bad_rotation` | A coordinate is beyond ±1e9, or the quaternion's length isn't within 0.001 of 1. |
| `no_such_run`, `no_such_frame`, `frame_exists` | A closed run counts as no run. |
| `repeated_frame` | A set names a frame twice. |
| `base_is_fixed` | The base has no versions, and can't be recalibrated, drained or removed. |
| `has_children` | Another frame is mounted on the one to be removed, so remove that first. This is reported before `in_use`. |
| `in_use` | An open run uses the frame to be removed, or a recalibration is queued for it, so ask again later. |
| `draining frame` | A drain turned the run away, so ask again later. It names the first frame that did, going toward the base from the one that was asked for, and taking an `OPEN`'s frames in order. A bad or unknown name is reported first. |
| `too_deep` | A parent chain has 64 frames at most. |
| `full` | The disk or memory is full, the room that's left is kept for runs, or there would be over 10,000 frames, 1,000 open runs or 250,000 uses of a frame by a run. |
| `not_saved` | The change couldn't be saved. Try again. |
| `maybe_saved` | The change may have been saved, as when there's no reply. `GET`, `CLOSE`, `DRAIN` and `UNDRAIN` are safe to repeat, and so are `DEFINE` and `REMOVE` unless someone has removed or defined that frame since. Check a listing before you repeat `RECALIBRATE`, `RECALIBRATE_SET` or `OPEN`, but a change that's still being saved won't show there yet. |
| `unknown_command`, `line_too_long`, `busy` | It isn't a command, it's over 16,384 bytes, or there are too many connections. The server then closes the connection. |

## What's proved
These are proved of `commands.apply`, which makes every change, of `queries.repeated_get`, which answers a `GET` that needs none, and of the code that they call.
- Once a run's `GET` has been answered, the same `GET` gets the same reply, whatever commands come in between, until that run's own `CLOSE` (src/guarantees.stet). The repeat has nothing to save.
- A `GET` makes the run a user of the frame and its whole parent chain, and its answer is composed from just those frames' current versions, in order. An `OPEN` makes its run a user of the frames that it names and their parent chains. Nothing else makes a run a user of a frame, and only the run's own `CLOSE` ends that.
- No command changes the current version of a frame that an open run uses. A recalibration is queued only while an open run uses its frame or one that's tied to it, and is never dropped from the queue. Its reply gives its version, or a set's stamps in order, and says truly whether it's queued.
- A set takes effect whole: whatever commands follow it, either all of its frames have reached their new versions or none has (src/guarantees.stet). Tied frames move only in one step, which takes all of their queues and ends their ties.
- Only a set ties frames. If it has to wait, it ties just its own frames and those that were already tied to them, and otherwise it leaves no tie.
- Only `DRAIN` starts a drain, and only of a frame with a queue and those that are tied to it. Only a set widens one, to the frames that it ties. It ends just when its queue takes effect or `UNDRAIN` names one of its frames. `DRAIN` and `UNDRAIN` change nothing else, and `DRAIN` says truly whether there's a queue.
- A run's `GET` is only turned away by a frame in its chain whose queue is waiting for open runs that are all older. So the oldest open run is never turned away (src/guarantees.stet).
- After any command, each run that a drain waits for is no newer than one that it was already waiting for, unless the command was a set that tied in that run's frames (src/guarantees.stet).
- A frame starts with the parent and pose that were submitted, at the version after the last that its name has had, which is 1 for a new name. Each recalibration saves its pose under the next number, nothing else adds one, and the current version never goes back. Every version from 1 to the newest has a pose, which never changes.
- Only its own `REMOVE` takes a frame away, and that changes no other frame, and no run, version, tie or drain. Whatever commands follow, the frame is unknown, no run uses it and it's in no parent chain, until a `DEFINE` names it (src/guarantees.stet).
- Even if a frame is removed and defined again, it's either at a later version than before, or has the same parent and pose (src/guarantees.stet).
- A frame keeps its parent until it's removed, and is one step further from the base than that is. So a parent chain has no cycle, and following it reaches the base in 64 steps at most.
- `OPEN` answers with a number that no run has had. Nothing else opens a run, and a closed run stays closed.
- A command is accepted just when it's valid: the frames that it names exist, apart from a new one, which mustn't; its run is open; the chain isn't too long; it doesn't recalibrate, drain, undrain or remove the base; a frame that it removes has no children, no users and no queue; and no drain turns it away, by the rules above. That goes for every frame of a set or an `OPEN`. It can still be refused for lack of room, or if it can't be saved.

Of the queries, it's proved that `COMPOSE` accepts any two frames that exist, and that its pose is made of just the versions that are stamped on it, which are all current. It's also proved that the runs which are looked up for a queued recalibration are exactly those that use its frame or one that's tied to it, once each and oldest first. That `PENDING` and `DRAINS` put them on the right lines is only tested.

The server looks for a drain before it tries to save a command (`queries.check_drains`). It's proved that this never refuses a valid command, and that the frame which it finds for a `GET` is the first that turns the run away. Which frame an `OPEN` is told is only tested.

**Where the proofs stop.**
- They start from a parsed request and end at the text of its reply, so they don't cover the code that passes it between the connection and the store (src/talk.stet). They take the storage library's word for how a table behaves and that a failed command is discarded.
- Most assume sound tables (`State.is_sound`). It's proved that empty tables are sound, and that every change which the server saves keeps them so. Tables that are read back from the disk aren't checked for that.
- They're about requests that don't panic. It's proved that sound tables have the pose or frame that each lookup in src/state.stet and src/recalibrations.stet relies on, and that no new frame, version or run finds its key taken. Other panics, such as a count that overflows, aren't ruled out. One would fail that request, and save nothing. Nor is running out of memory ruled out.
- They say which poses are multiplied for a `GET`, but not that the multiplication is right, or how a pose, a stamp or a list of runs is written as text.

**Checked at run time.** `State.rules` checks rules like these on every change, apart from those on drains, and nothing is saved if one is broken. It's proved that no command on sound tables breaks one. The store checks the limits on frames, runs and uses.

**Only tested.**
- Parsing, including the size of a set or an `OPEN` and a set's repeats, which error a rejected request gets, the arithmetic and text of the replies, which frames `COMPOSE` goes through, and the listings. Every kind of request is compared with a plain model, on generated trees with rotations, queued recalibrations, ties and drains.
- That callers at the same time get the replies of some sequential order.
- That confirmed changes survive crashes, power failures and disk faults, and that a request which meets one happens whole or not at all.
- That a run gets the frames that it holds, or is turned away at once, whatever the disk does.
- That `CLOSE`, `DRAIN` and `UNDRAIN` work when memory is full.
- That stations leave room for 50 more runs (test/room_for_runs.stet), even by defining and removing frames (slow/largest_floods.stet).
- Timeouts and limits. test/run.stet fills the built server to its limits on frames, runs and uses, test/removals.stet removes frames from a full cell, and test/scarce.stet runs it short of memory and of room for connections. The scripts in slow/ fill larger memories, around the largest cells, and have to be run by hand.
