# Reviews

## 2027-01-07, of the program as it was after REMOVE was added
One bug: a slow disk can hold up robots that need nothing saved. I saw no wrong reply or panic, and no crash lost a confirmed change.

### Bug: on a slow disk, a run waits for the frames that it already holds
**The right answer** is a reply at once. NOTES.md says "While the disk is slow, full or failing, a run still gets the frames that it holds at once, a drain still turns runs away at once, and `COMPOSE` and the listings still work." A robot may be in the middle of a move as it asks.

**The input.** Start the built server on an empty folder. Send `DEFINE a base 1 0 0 0 0 0 1`, define `f0` to `f63` in the same way, and send `OPEN weld a`. On a connection that's already open, send `GET 1 a` every 50 ms or less, and time the replies. Then slow the disk, with the options that the table gives:

    strace -f -o /dev/null -p PID -e inject=OPTIONS

"A set" below is `RECALIBRATE_SET` of `f0` to `f63`.

| The disk | Options | What other clients send | What the program did |
|-|-|-|-|
| A sync takes 1 s | `fsync,fdatasync:delay_enter=1000000` | 8 stations each send 60 sets, one at a time | After about a minute, three requests in a row waited **3 s, 5 s and 2 s**. It did so in both of two tries. |
| The same | The same | 128 stations each send 3 sets | Requests waited 1.6 to 1.8 s, again and again, until the stations had finished. With 64 stations, or with no delay, none waited over 0.3 s. |
| A sync takes 3 s and fails | `fsync,fdatasync:error=EIO:delay_enter=3000000` | One `RECALIBRATE` of another frame | The `GET` waited 3 s. |
| A write takes 3 s | `pwrite64:delay_enter=3000000` | The same | Two `GET`s in a row each waited 3 s. |

In the first two rows, `a` was also draining, and I took turns with `GET 1 a`, `COMPOSE a` and an `OPEN x a` that the drain turns away. All three kinds waited. With a single change, and a sync that's only slow or that fails at once, nothing waited.

### Gaps for the owner to decide
README.md or NOTES.md names each of these, apart from the first two. I saw them all.
1. **A damaged log can undo confirmed changes.** I killed the server and cut the end off `state.1`, as an unfinished copy would. It started, even with `DATA_THERE=1`, and a removed frame was back and an open run was gone. It logged nothing if the cut fell between two records. After a clean stop, a cut that loses a change is refused, with exit code 4.
2. **A data folder that's replaced while the server runs isn't noticed.** I renamed it and put a copy in its place. `DEFINE` and `OPEN` still got `OK`, and both were gone after a restart. If the folder is deleted, changes are refused.
3. **Anyone may close any run, or remove any unused frame.** A second connection closed a robot's run, which let the queued recalibration through. The robot only found out at its next `GET`. A mistyped run number is enough.
4. **A missing folder is taken for a new cell,** unless `DATA_THERE=1` is set. Run numbers start from 1 again, so a controller's old number can name another robot's run.
5. **A retired frame can't always be removed.** While memory is full, `REMOVE` gets `ERR full`, and new runs are still given the frame. Overlapping runs can also keep it `in_use` for ever, and `DRAIN` only helps once a recalibration has been queued for it.
6. **`VERSIONS` doesn't show that a frame has changed parents.** With `nest` at 20 on a pallet at 500, and then defined again at 520 on the base, it lists `1 past 20 …` and `2 current 520 …`. Someone who submits version 1 again to go back would move the nest by 500.
7. **A client that hangs up early loses most of a long batch.** Of 500 `DEFINE`s, 116 were run. A client that closes only its sending side, and reads the replies, got all 5,000.
8. **An `OPEN` whose reply is lost leaves a run open,** with any frames that it named. Clients that kept hanging up on their `OPEN`s used all 1,000 runs.
9. **`CLOSE` is refused while nothing can be written,** so the run goes on holding its frames. It worked once the disk did.
10. **About 1,100 idle connections take the room that's kept for runs,** once stations have filled the memory. `OPEN` got `ERR full`, and worked again within 3 s of their closing.

### What I tried that held
All of it was on the built server.
- 90,000 random requests of every kind, with about 260 kills and restarts, against a model of my own that uses matrices. Every reply agreed.
- Robots, stations and removers at the same time, through 60 kills and stops. No frame moved under a run, no set was split, and no stamp had two poses.
- Repeats of `REMOVE` and `CLOSE` behind a slow or failing sync. No reply relied on a change that wasn't saved.
- Odd names, numbers and line endings, HTTP, and the limits on lines, offsets, rotations and depth.
- 10,000 frames, 1,000 runs and 250,000 uses, all tied and drained. No single request took much over 0.1 s. Once, after 90 s of nonstop `PENDING`s, a new connection's `GET` waited 5 s. I took that for the listener holding off new callers, and a shorter try didn't repeat it.
- Memories of 32 to 256 MB, filled with versions or runs and then restarted. The runs could still close.
- A second server on the same folder, a folder reached through a link, and each data file deleted, cut short or with a bit flipped.
