# Active Frame Broker
In a robot cell, every motion program is written against coordinate frames, such as a fixture, a tool tip or a pallet. If one of those were recalibrated halfway through a program, the robot's targets would move under it. The broker is a TCP server that owns the cell's table of frames, and prevents that.

A robot's controller opens a *run* for each program, asks for frames by name, and closes the run when the program ends. A metrology station may submit a recalibration at any time, and the broker holds it back until no open run uses the old version. An operator can list the frames and runs, and see which runs a recalibration is waiting for.

## A first run
Build the server and start it. It creates the folder `data`, and saves every change there before it replies.

    stet build
    tmp/main --listen 127.0.0.1:7400 --data data

Once it says that it's listening, connect from another terminal with any line-based client, such as `nc 127.0.0.1 7400`. Type the lines that are marked `>`, without the mark. The other lines are the replies.

    > DEFINE pallet base 500 0 0 0 0 0.7071 0.7071
    OK 1
    > DEFINE nest pallet 20 0 0 0 0 0 1
    OK 1
    > OPEN weld-door
    OK 1
    > GET 1 nest
    OK 500 20 0 0 0 0.707106781 0.707106781 nest@1 pallet@1
    > RECALIBRATE pallet 500.25 0 0 0 0 0.7071 0.7071
    OK 2 queued 1
    > GET 1 nest
    OK 500 20 0 0 0 0.707106781 0.707106781 nest@1 pallet@1
    > PENDING
    OK 1
    pallet 1 2 1
    > CLOSE 1
    OK
    > COMPOSE nest
    OK 500.25 20 0 0 0 0.707106781 0.707106781 nest@1 pallet@2

The seven numbers of a pose are an offset and a quaternion. So the pallet is 500 along x from the robot's base and has a quarter turn, and the nest is mounted 20 along the pallet's own x. Run 1 gets the nest's pose relative to the base, stamped with the versions that went into it. The pallet's version 2 is then queued behind run 1, which goes on getting the same answer. It takes effect when that run closes.

## Draining a frame
In a busy cell, a new run may always take a frame before the last one closes, so that its recalibration never takes effect. Drain the frame, and the runs that use it finish while newcomers wait for the new version. This goes on from the example above.

    > OPEN weld-door nest
    OK 2
    > RECALIBRATE pallet 501 0 0 0 0 0.7071 0.7071
    OK 3 queued 2
    > DRAIN pallet
    OK queued 2
    > OPEN glue-door nest
    ERR draining pallet
    > DRAINS
    OK 1
    pallet 2 3 2
    > CLOSE 2
    OK
    > OPEN glue-door nest
    OK 3
    > GET 3 nest
    OK 501 20 0 0 0 0.707106781 0.707106781 nest@1 pallet@3

- **A drain covers every frame that's tied to its frame,** including those that a later set ties to it. It lasts, even across a restart, until the queue takes effect or someone sends `UNDRAIN`. Later recalibrations queue as before.
- **It turns away a run that's newer than every run that it's waiting for at that moment.** That run's `GET` of a draining frame, or of any frame mounted on it, gets `ERR draining frame` at once. The run stays open, keeps the frames that it has and gains none, and should ask again later. Any other run is served, and waited for. `COMPOSE` and the listings are never turned away.
- **Name a program's frames in its `OPEN`,** so that the robot waits at home and not with a part in its gripper. The run's `GET`s of those frames are never turned away.

## Removing a frame
When a fixture leaves the cell, remove its frame, so that no program can be sent to where it used to be. Removing a frame and defining it again also moves it to another parent. This goes on from the example above.

    > REMOVE pallet
    ERR has_children
    > REMOVE nest
    ERR in_use
    > CLOSE 3
    OK
    > REMOVE nest
    OK
    > COMPOSE nest
    ERR no_such_frame
    > DEFINE nest base 300 0 0 0 0 0 1
    OK 2

- **A removed frame is unknown to every request,** even after a restart, and no longer counts toward the limit of 10,000. A listing still takes its name as `after`.
- **A name that's defined again goes on from its last version,** so that a stamp such as `nest@1` never means two poses. `VERSIONS` then lists the earlier versions as `past`, each relative to the parent that the frame had at the time. They stay in memory and on the disk, so don't count on a removal to make room there.

## The protocol
A request is one line of words, and the reply is `OK …` or `ERR word`. A line that's empty, or has only spaces, tabs and carriage returns, is skipped with no reply.
- A *name* is 1 to 64 ASCII letters, digits, `_`, `-` or `.`. The robot base is `base`.
- A *pose* is `x y z qx qy qz qw`: an offset, and a unit quaternion with its real part last. It takes a point from the frame's coordinates to the other frame's, by rotating it and then adding the offset. Use one unit of length throughout.
- A *stamp* is `frame@version`. An answer has one for each frame that went into it, starting from the one that was asked for.

| Request | Reply | What it does |
|-|-|-|
| `DEFINE frame parent pose` | `OK version` | Adds a frame, whose pose is relative to its parent. The version is 1, unless the name has been removed before. |
| `REMOVE frame` | `OK` | Removes a frame, if nothing is mounted on it, no open run uses it and nothing is queued for it. It doesn't wait for any of those, and a refusal changes nothing. |
| `RECALIBRATE frame pose` | `OK version current` or `OK version queued run…` | Submits a new pose, relative to the parent. If it's queued, these are the runs that it's waiting for. |
| `RECALIBRATE_SET frame pose frame pose …` | `OK stamp… current` or `OK stamp… queued run…` | Submits 1 to 64 frames that were measured together, and have to take effect together. The stamps are their new versions, in the order given. A set is accepted whole, or changes nothing. |
| `OPEN program [frame…]` | `OK run` | Opens a run, which uses up to 64 named frames and their parent chains from the start. A name may be repeated, or be `base`. A refused `OPEN` opens nothing, and uses up no run number. The run stays open, on any connection, until it's closed. |
| `GET run frame` | `OK pose stamp…` | Gives the frame's pose relative to the base. From now on the run uses this frame, and every frame in its parent chain. |
| `CLOSE run` | `OK` | Closes a run. Recalibrations that were waiting only for it become current. |
| `DRAIN frame` | `OK queued run…` or `OK current` | Drains the frame, and names the runs that it's waiting for. If nothing is queued for it, nothing changes. |
| `UNDRAIN frame` | `OK` | Ends any drain of the frame and those that are tied to it, and leaves their queues and ties alone. |
| `COMPOSE frame [reference]` | `OK pose stamp…` | Gives the frame's current pose relative to any other frame, or to the base. It holds nothing back, so a robot should use `GET`. |

**A set ties its frames together** until it takes effect, even across a restart. If two waiting sets share a frame, all of their frames are tied. Everything that's queued for tied frames, by a set or by `RECALIBRATE`, becomes current in one step as soon as no open run uses any of them, and the ties then end. Until then, `queued` replies and `PENDING` name every run that uses any of them, oldest first.

A listing is `OK n` followed by n lines, 100 at most. If it's `OK 100 more`, ask again with the last line's first word as `after`.

| Listing | Each line |
|-|-|
| `FRAMES [after]` | frame, parent, current version, newest version, number of runs that use it |
| `VERSIONS frame [after]` | version, `past` or `current` or `queued`, pose relative to the parent |
| `PENDING [after]` | frame, current version, newest queued version, the runs that it's waiting for |
| `DRAINS [after]` | the same, for just the frames that are draining |
| `RUNS [after]` | run, program, number of frames that it uses |
| `USES run [after]` | frame, version |

| Error | Meaning |
|-|-|
| `wrong_argument_count`, `bad_name`, `bad_number` | The request is malformed, is a set of no frames, or is a set or an `OPEN` of over 64. |
| `bad_offset`, `bad_rotation` | A coordinate is beyond ±1e9, or the quaternion's length isn't within 0.001 of 1. |
| `no_such_run`, `no_such_frame`, `frame_exists` | A closed run counts as no run. |
| `repeated_frame` | A set names a frame twice. |
| `base_is_fixed` | The base has no versions, and can't be recalibrated, drained or removed. |
| `has_children` | Another frame is mounted on the one to be removed, so remove that first. This is reported before `in_use`. |
| `in_use` | An open run uses the frame to be removed, or a recalibration is queued for it, so ask again later. |
| `draining frame` | A drain turned the run away, so ask again later. It names the first frame that did, going toward the base from the one that was asked for, and taking an `OPEN`'s frames in order. A bad or unknown name is reported first. |
| `too_deep` | A parent chain has 64 frames at most. |
| `full` | The disk or memory is full, the room that's left is kept for runs, or there would be over 10,000 frames, 1,000 open runs or 250,000 uses of a frame by a run. |
| `not_saved` | The change couldn't be saved. Try again. |
| `maybe_saved` | The change may have been saved, as when there's no reply. `GET`, `CLOSE`, `DRAIN` and `UNDRAIN` are safe to repeat, and so are `DEFINE` and `REMOVE` unless someone has removed or defined that frame since. Check a listing before you repeat `RECALIBRATE`, `RECALIBRATE_SET` or `OPEN`, or it may be done twice. A change that's still being saved won't show there yet. |
| `unknown_command`, `line_too_long`, `busy` | It isn't a command, it's over 16,384 bytes, or there are too many connections. The server then closes the connection. |

## Operating the server
There's no sign-in. Anyone who can reach the port may recalibrate any frame and close any run, so listen only on the cell's own network.

### Data
Frames, open runs and drains are kept in the `--data` folder. If that's missing or empty, the server starts with no frames, and gives out run numbers from 1 again. So after the first start, set `DATA_THERE=1`, and it will refuse to start without its data.

### Memory
`STET_MEMORY=1G` sets the memory limit. **8 MB of that is kept for new runs,** which is about twice what 50 more open runs take if they use 100 frames each. Once only that much room is left, `DEFINE`, `REMOVE` and recalibrations get `ERR full` until the limit is raised, while `OPEN` and `GET` carry on. A folder that was filled by a build without this rule, or under a higher limit, may need 12 MB more to have that room.

If the limit leaves too little beside the data to serve and close the open runs, the server doesn't listen. It says that `STET_MEMORY` has to be raised, and exits with no data lost. With only a little to spare, it starts, and takes only as many connections as fit.

### A slow disk
A slow disk only holds up the requests that have something to save. That leaves out `COMPOSE`, the listings, a `GET` of frames that the run holds, a `DRAIN` or `UNDRAIN` that changes nothing, and a request that's refused as it arrives. Their replies go by what has been saved, and not by a change that's still on its way to the disk.

There's one exception. While the latest `DRAIN` or `UNDRAIN` is unconfirmed, another for any frame with a queue waits for the disk even if it seems to change nothing, since it may have to overrule the first.

### The log
The log goes to standard error. It has the first refusal for each cause at once, such as a full memory, table or disk. After that it has a line every 10 s at most for that cause, which counts the refusals since the last one.

### Exit codes
| Code | Meaning |
|-|-|
| 0 | It was told to stop, and did so cleanly. |
| 1 | It failed for a reason that has no code of its own, such as a port that's taken or too little memory. |
| 2 | An option is wrong, or `DATA_THERE=1` is set and the data is missing. |
| 3 | Another server is using the data folder. |
| 4 | The data is damaged. |
| 143 | It was told to stop, and a change still hadn't been saved after about 3 s. That change got `ERR maybe_saved` or no reply. |

### Known limits
- After a crash, a data file that's been cut short is read as far as it goes, which can undo confirmed changes. Replacing the folder under a running server can lose some too.
- The server won't start while the disk's syncs fail.
- `VERSIONS` doesn't show which parent a past version had.
- `RUNS` can't tell a crashed controller's run from a live one. A run outlives its connection and a restart, because the robot may still be moving, so it holds its frames until someone closes it. A drain that waits for it has no time limit.
- After a restart on a full memory of 2G, `OPEN` was twice seen to get `ERR full`. The cause isn't known.
- The limit on connections is fitted to the data at the start, and doesn't fall as memory fills. On a server that has filled since, thousands of connections can take the memory that's kept for opening and closing runs, until they close.

## What's proved, and what's only tested
A *command* is a request that can change something, so any but `COMPOSE` and the listings. These rules are proved for commands that run one after another. That they also hold across a crash, and for callers at the same time, is only tested. The claims are mostly in src/commands.stet and src/guarantees.stet.

**Runs**
- Once a run's `GET` has been answered, the same `GET` gets the same reply until that run is closed, whatever commands come in between. The repeat has nothing to save.
- A `GET`'s answer is composed from the current versions of the frame and its parent chain, in order, and from nothing else.
- A run uses the frames that it names in `OPEN` or `GET`, and their parent chains, and no others. It uses them until it's closed.
- `OPEN` answers with a number that no run has had. Only `OPEN` opens a run, only its own `CLOSE` ends it, and a closed run stays closed.

**Recalibrations and sets**
- A frame's current version never changes while an open run uses it, and never goes back.
- Each recalibration saves its pose under the frame's next version number, and is never dropped from the queue. It waits only while an open run uses its frame, or one that's tied to it.
- Its reply gives its version, or a set's stamps in order, and says truly whether it's queued.
- The runs that it's found to be waiting for are exactly those that use its frame or one that's tied to it, once each and oldest first.
- A set takes effect whole: either all of its frames have reached their new versions, or none has. Tied frames take all of their queued versions in one step, which ends their ties.
- Only a set that has to wait ties frames. It ties just its own, and those that were already tied to them.

**Drains**
- Only `DRAIN` starts a drain, and only if the frame has a recalibration queued. Its reply says truly whether it has.
- A drain covers just its frame and those that are tied to it, then or later. It lasts until their queues take effect, or `UNDRAIN` names one of them.
- `DRAIN` and `UNDRAIN` change nothing but drains.
- A run's `GET` is only turned away to wait for older open runs, so the oldest is never turned away. The frame that's found to blame is the first that turns it away, going toward the base. For an `OPEN`, that choice is only tested.
- A drain never starts to wait for a run that's newer than all those that it was waiting for, unless a set ties in that run's frames.

**Frames**
- A frame starts with the parent and pose that were submitted. Its version is 1, or the next after its name's last if it has been removed before. After that, only a recalibration gives it a new version.
- Every version from 1 to the newest has a pose, which never changes. A stamp such as `nest@1` always means the same pose on the same parent, even if the frame is removed and defined again.
- A frame keeps its parent until it's removed. A parent chain has no cycle, and reaches the base in 64 steps at most.
- Only its own `REMOVE` takes a frame away, and that changes no other frame, and no run, version, tie or drain.
- Until a removed frame is defined again, it's unknown, no run uses it, and it's in no parent chain.
- `COMPOSE` accepts any two frames that exist. Its pose is made of just the versions that are stamped on it, which are all current. That those are the right frames, and that the pose goes from the frame to the reference and not the other way, is only tested.

**Refusals.** A command is refused in these cases. Otherwise it's accepted, if there's room and it can be saved.
- A frame that it names doesn't exist, or its run isn't open.
- It defines a frame that exists, or one whose chain would be too long.
- It recalibrates, drains, undrains or removes the base.
- It removes a frame that has children, is used by a run or has a recalibration queued.
- A drain turns it away, as "Draining a frame" describes.

**Replies that need nothing saved**
- The check that's made before a command goes to the store refuses it in just the cases above. Its checks of the limits and of memory are only tested.
- The commands that are found to change nothing are just a `GET` of frames that the run holds, a `DRAIN` of a frame that's draining or has no queue, and an `UNDRAIN` of one that isn't draining. Each gets its usual reply.
- The code that serves connections never calls the store or uses a file. That it has its own thread, and sees every confirmed change, is only tested.

**Where the proofs stop.**
- They start from a parsed request and end at the text of its reply. They don't cover the code that passes those between the connection and the store (src/talk.stet, src/dispatch.stet and src/saver.stet).
- They say which poses are multiplied, but not that the multiplication is right, or how a pose, a stamp or a list of runs is written as text.
- They take the storage library's word for how a table behaves, and that a refused command changes nothing.
- Most assume that the tables are consistent to begin with (`State.is_sound`). It's proved that empty tables are, and that every change which the server saves keeps them so. Tables that are read back from the disk aren't checked for that.
- They're about requests that don't panic or run out of memory. It's proved that the frames and poses which the server looks up are there, and that no new frame, version or run finds its name or number taken. Other panics, such as a count that overflows, aren't ruled out. One would fail that request, and save nothing.

**Checked at run time.** As a backstop, `State.rules` checks the main rules on parents, versions, ties and runs after every change, and nothing is saved if one is broken. It doesn't check drains or replies. It's proved that it never refuses a command on consistent tables. The store checks the limits on frames, runs and uses.

**The rest is only tested.**
- Tests check how a request is read, including the size of a set or an `OPEN`, and a set's repeats.
- They check which error a refused request gets, the arithmetic and text of the replies, and all of the listings. Every kind of request is compared with a plain model, on generated trees with rotations, queued recalibrations, ties and drains.
- Callers at the same time get the replies of some sequential order.
- Confirmed changes survive crashes, power failures and disk faults, and a request that meets one happens whole or not at all.
- Replies that need nothing saved don't wait for the disk. Every kind is tried on a simulated disk, and test/slow_disk.stet expects the main ones within half a second from the built server. It slows the disk with `strace`, and is skipped where that can't attach.
- A server that listens can serve and close its runs, at the lowest memory limit that it accepts and with every connection taken by an idle client (test/lowered_limit.stet). The memory that this needs is estimated from measurements, and is overestimated for runs that use thousands of frames.
- Refusals don't flood the log (test/refusal_log.stet).
- `CLOSE`, `DRAIN` and `UNDRAIN` work when memory is full.
- Stations leave room for 50 more runs (test/room_for_runs.stet), even by defining and removing frames (slow/largest_floods.stet).
- A start exits with its code if the port or the folder is taken, an option is unknown or the data is missing (test/failed_starts.stet).
- Timeouts and limits are kept. test/run.stet fills the built server to its limits on frames, runs and uses, test/removals.stet removes frames from a full cell, and test/scarce.stet runs it short of memory and of room for connections.

`stet prove` checks the proofs, and `stet test --scripts` runs the tests. The scripts in slow/ fill larger memories, around the largest cells, or keep the disk slow for longer, and have to be run by hand.
