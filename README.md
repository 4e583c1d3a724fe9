# Active Frame Broker
A TCP server that owns a robot cell's frame table. It serves version-stamped frames to robots, and holds a recalibration back while any open program run still uses the old frame.

    stet build
    tmp/main --listen 127.0.0.1:7400 --data data

Frames and open runs are saved in the `--data` folder before each reply. There's no sign-in, so listen only on the cell's own network.

## An example
Connect with any line-based client, such as `nc 127.0.0.1 7400`. The lines marked `>` are the ones to send.

    > DEFINE pallet base 500 0 0 0 0 0.7071 0.7071
    OK 1
    > DEFINE nest pallet 20 0 0 0 0 0 1
    OK 1
    > OPEN weld-door
    OK 1
    > GET 1 nest
    OK 500 20 0 0 0 0.707106781 0.707106781 nest@1 pallet@1
    > RECALIBRATE pallet 500.25 0 0 0 0 0.7071 0.7071
    OK 2 queued 1
    > GET 1 nest
    OK 500 20 0 0 0 0.707106781 0.707106781 nest@1 pallet@1
    > PENDING
    OK 1
    pallet 1 2 1
    > CLOSE 1
    OK
    > COMPOSE nest
    OK 500.25 20 0 0 0 0.707106781 0.707106781 nest@1 pallet@2

## The protocol
A request is one line of words, and the reply is `OK …` or `ERR word`.
- A *name* is 1 to 64 ASCII letters, digits, `_`, `-` or `.`. The robot base is `base`.
- A *pose* is `x y z qx qy qz qw`: an offset, and a unit quaternion with its real part last. It takes a point from the frame's coordinates to the other frame's, by rotating it and then adding the offset. Use one unit of length throughout.
- A *stamp* is `frame@version`. An answer has one for each frame that went into it, starting from the one that was asked for.

| Request | Reply | What it does |
|-|-|-|
| `DEFINE frame parent pose` | `OK 1` | Adds a frame, whose pose is relative to its parent. |
| `RECALIBRATE frame pose` | `OK version current` or `OK version queued run…` | Submits a new pose, relative to the parent. If it's queued, these are the runs that it's waiting for. |
| `OPEN program` | `OK run` | Opens a run. It stays open, on any connection, until it's closed. |
| `GET run frame` | `OK pose stamp…` | Gives the frame's pose relative to the base. From now on the run uses this frame, and every frame in its parent chain. |
| `CLOSE run` | `OK` | Closes a run. Recalibrations that were waiting only for it become current. |
| `COMPOSE frame [reference]` | `OK pose stamp…` | Gives the frame's current pose relative to any other frame, or to the base. It holds nothing back, so a robot should use `GET`. |

A listing is `OK n` followed by n lines, 100 at most. If it's `OK 100 more`, ask again with the last line's first word as `after`.

| Listing | Each line |
|-|-|
| `FRAMES [after]` | frame, parent, current version, newest version, number of runs that use it |
| `VERSIONS frame [after]` | version, `past` or `current` or `queued`, pose relative to the parent |
| `PENDING [after]` | frame, current version, newest queued version, the runs that it's waiting for |
| `RUNS [after]` | run, program, number of frames that it uses |
| `USES run [after]` | frame, version |

| Error | Meaning |
|-|-|
| `wrong_argument_count`, `bad_name`, `bad_number` | The request is malformed. |
| `bad_offset`, `bad_rotation` | A coordinate is beyond ±1e9, or the quaternion's length isn't within 0.001 of 1. |
| `no_such_run`, `no_such_frame`, `frame_exists` | A closed run counts as no run. |
| `base_is_fixed` | The base has no versions, and can't be recalibrated. |
| `too_deep` | A parent chain has 64 frames at most. |
| `full` | The disk or memory is full, or there would be over 10,000 frames, 1,000 open runs or 250,000 uses of a frame by a run. |
| `not_saved` | The change couldn't be saved. Try again. |
| `maybe_saved` | The change may have been saved, as when there's no reply. Check a listing before you repeat it. `GET` and `CLOSE` are safe to repeat. |
| `unknown_command`, `line_too_long`, `busy` | It isn't a command, it's over 1,024 bytes, or there are too many connections. The server then closes the connection. |

## What's proved
These are proved of the code that changes the tables, taking the storage library's word for how a table behaves.
- Getting a frame makes the run a user of the current version of that frame and its whole parent chain. No command changes the current version of a frame that an open run uses, and the run uses it until that run's own `CLOSE`.
- A recalibration is queued only while an open run uses the frame, and is never dropped from the queue.
- A frame starts at version 1. Each recalibration gets the next number, nothing else adds one, and the current version never goes back. A version's pose never changes.
- Every frame is one step further from the base than its parent, so a parent chain has no cycle and ends at the base.

The server also checks such rules on every change, and saves nothing if one is broken.

The rest is only tested: parsing, that each request calls the right function, the arithmetic and text of the replies, the listings, that callers at the same time get the replies of some sequential order, and that confirmed changes survive crashes and disk faults. test/run.stet fills the built server to its limits on frames, runs and uses.
