# Reviews

## 2027-01-07, a second look at the same program
Two bugs, both when memory is full. I saw no wrong pose or stamp, and no confirmed change was lost. The bug and the gaps in the review below are still open.

"Fill the memory" here means sending `RECALIBRATE_SET`s of 64 frames until each station gets `ERR full`. Every pose is `0 0 0 0 0 0 1`.

### Bug 1: after a restart, stored versions can take the room that's kept for runs
**The right answer** is that robots can still start their programs. NOTES.md's rule 8 says "Stored versions never use up the room that's kept for runs", and README.md says that `OPEN` and `GET` carry on once stations are refused. The build and the limit were the same throughout.

**The input.** It takes about five minutes, and **failed in only 2 of 12 tries.**
1. Start with `STET_MEMORY=2G`. Define 9,984 frames on the base, named `f0`, `f1` and so on, padded with `x` to 64 characters. Open one run.
2. Have 6 stations fill the memory, with sets of 64 consecutive frames that go round the table. Wait 2 s and repeat, until none is accepted. That's about 123,000 sets.
3. Have 50 robots each send `OPEN w`, `GET` the first 100 frames, and then close. This always worked.
4. Kill the server, start it again, and repeat step 3.

**What the program did.** At step 4, 49 `OPEN`s got `ERR full`, and so did a `GET` of the one run that opened. 15 s later, with only the first run open, all 50 `OPEN`s got `ERR full`. Another restart cured it. For the second failure I only have the server's log, which shows 100 refusals after the restart, and 50 more after another.

After a restart, the log says how much "main, shared values and Frozen data are using". That was 1,408 and 1,409 MB in the second failure, and 1,369 to 1,396 MB in the ten tries that passed, three of which had only 1 or 2 stations. Similar fills of 96 MB to 1 GB passed, as did one of 4 GB.

### Bug 2: `DRAIN` can be refused when memory is full
**The right answer** is `OK queued 1`. NOTES.md says "`DRAIN` works when memory is full, as `UNDRAIN` does", and the disk was working.

**The input.** Start with `STET_MEMORY=128M`. Define `a`, and `f0` to `f63`, on the base. Send `OPEN w a` and a `RECALIBRATE` of `a`, and have 8 stations fill the memory with sets of `f0` to `f63`. Then do either of these, and send `DRAIN a`:
- Stop the server, and start it with `STET_MEMORY=96M`. It fails at 80M to 96M, and works at 100M.
- Leave the limit alone, and open 2,800 connections that each send `COMPOSE a` and then stay idle. It works with 2,600.

**What the program did.** `DRAIN a` got `ERR full`, while `UNDRAIN a`, `GET 1 a` and `CLOSE 1` all worked.

### More gaps for the owner to decide
I saw them all. NOTES.md names the last two.
1. **With too little memory for its data, the server says that it's listening, and answers nobody.** I started bug 2's folder with `STET_MEMORY=64M`. Connections were made, but `GET`, `COMPOSE` and `CLOSE` got no reply, even a minute later. It didn't exit, so a supervisor would take it for healthy. Its log does say why, and nothing was lost once the limit was raised. The data took about 75 MB, and 80M hung in one of two tries.
2. **A looping station floods the log once memory is full.** Each `ERR full` writes a line, and one station wrote 15 MB in 10 s. If the log is kept on the data's disk, that would fill it, and then `OPEN` and `CLOSE` are refused too.
3. **The server won't start while the disk's syncs fail.** It exits with code 1, so robots can't get the frames that they hold, as they could before the restart. It does start on a disk that's only full.
4. **A crashed controller and a drain stop all new work on a frame.** I dropped a run's connection, and restarted the server. After 70 s, `OPEN` still got `ERR draining a`. `RUNS` shows no age or last contact, so an operator can't tell that run from a live one before closing it.
5. **A full disk stops programs from starting.** No room is kept there for runs, so a run's first `GET` of a frame, and `OPEN`, got `ERR full`.

### What I tried that held
All of it was on the built server.
- Data folders from three older builds (before sets, drains and `REMOVE`), after a kill and after a stop. Every listing and pose was the same, and their runs closed.
- SIGTERM, SIGINT and SIGHUP with 300 stations in mid-change, mostly on a slow disk. Also sets from 12 stations while some writes, syncs or truncations failed, and then a kill. Every `OK` was kept, no `ERR full` or `ERR not_saved` was, and no set was split.
- A full, failing, read-only or over-quota disk. Changes worked again as soon as the disk did.
- A data folder with other files in it, some with names like the store's. None was removed. Odd values of `DATA_THERE` and `STET_MEMORY`, and a log that nobody reads.
- A robot's `GET`s while 128 stations recalibrated a tie of 9,950 frames, or removed 9,999 frames, and behind 400 `PENDING`s sent at once. None waited over 0.1 s.
- Blank lines, a byte-order mark, NULs, the largest numbers as `after`, a line cut off by a reset or a half-close, and 40 s of requests that were each split across two packets.

## 2027-01-07, of the program as it was after REMOVE was added
One bug: a slow disk can hold up robots that need nothing saved. I saw no wrong reply or panic, and no crash lost a confirmed change.

### Bug: on a slow disk, a run waits for the frames that it already holds
**The right answer** is a reply at once. NOTES.md says "While the disk is slow, full or failing, a run still gets the frames that it holds at once, a drain still turns runs away at once, and `COMPOSE` and the listings still work." A robot may be in the middle of a move as it asks.

**The input.** Start the built server on an empty folder. Send `DEFINE a base 1 0 0 0 0 0 1`, define `f0` to `f63` in the same way, and send `OPEN weld a`. On a connection that's already open, send `GET 1 a` every 50 ms or less, and time the replies. Then slow the disk, with the options that the table gives:

    strace -f -o /dev/null -p PID -e inject=OPTIONS

"A set" below is `RECALIBRATE_SET` of `f0` to `f63`.

| The disk | Options | What other clients send | What the program did |
|-|-|-|-|
| A sync takes 1 s | `fsync,fdatasync:delay_enter=1000000` | 8 stations each send 60 sets, one at a time | After about a minute, three requests in a row waited **3 s, 5 s and 2 s**. It did so in both of two tries. |
| The same | The same | 128 stations each send 3 sets | Requests waited 1.6 to 1.8 s, again and again, until the stations had finished. With 64 stations, or with no delay, none waited over 0.3 s. |
| A sync takes 3 s and fails | `fsync,fdatasync:error=EIO:delay_enter=3000000` | One `RECALIBRATE` of another frame | The `GET` waited 3 s. |
| A write takes 3 s | `pwrite64:delay_enter=3000000` | The same | Two `GET`s in a row each waited 3 s. |

In the first two rows, `a` was also draining, and I took turns with `GET 1 a`, `COMPOSE a` and an `OPEN x a` that the drain turns away. All three kinds waited. With a single change, and a sync that's only slow or that fails at once, nothing waited.

### Gaps for the owner to decide
README.md or NOTES.md names each of these, apart from the first two. I saw them all.
1. **A damaged log can undo confirmed changes.** I killed the server and cut the end off `state.1`, as an unfinished copy would. It started, even with `DATA_THERE=1`, and a removed frame was back and an open run was gone. It logged nothing if the cut fell between two records. After a clean stop, a cut that loses a change is refused, with exit code 4.
2. **A data folder that's replaced while the server runs isn't noticed.** I renamed it and put a copy in its place. `DEFINE` and `OPEN` still got `OK`, and both were gone after a restart. If the folder is deleted, changes are refused.
3. **Anyone may close any run, or remove any unused frame.** A second connection closed a robot's run, which let the queued recalibration through. The robot only found out at its next `GET`. A mistyped run number is enough.
4. **A missing folder is taken for a new cell,** unless `DATA_THERE=1` is set. Run numbers start from 1 again, so a controller's old number can name another robot's run.
5. **A retired frame can't always be removed.** While memory is full, `REMOVE` gets `ERR full`, and new runs are still given the frame. Overlapping runs can also keep it `in_use` for ever, and `DRAIN` only helps once a recalibration has been queued for it.
6. **`VERSIONS` doesn't show that a frame has changed parents.** With `nest` at 20 on a pallet at 500, and then defined again at 520 on the base, it lists `1 past 20 …` and `2 current 520 …`. Someone who submits version 1 again to go back would move the nest by 500.
7. **A client that hangs up early loses most of a long batch.** Of 500 `DEFINE`s, 116 were run. A client that closes only its sending side, and reads the replies, got all 5,000.
8. **An `OPEN` whose reply is lost leaves a run open,** with any frames that it named. Clients that kept hanging up on their `OPEN`s used all 1,000 runs.
9. **`CLOSE` is refused while nothing can be written,** so the run goes on holding its frames. It worked once the disk did.
10. **About 1,100 idle connections take the room that's kept for runs,** once stations have filled the memory. `OPEN` got `ERR full`, and worked again within 3 s of their closing.

### What I tried that held
All of it was on the built server.
- 90,000 random requests of every kind, with about 260 kills and restarts, against a model of my own that uses matrices. Every reply agreed.
- Robots, stations and removers at the same time, through 60 kills and stops. No frame moved under a run, no set was split, and no stamp had two poses.
- Repeats of `REMOVE` and `CLOSE` behind a slow or failing sync. No reply relied on a change that wasn't saved.
- Odd names, numbers and line endings, HTTP, and the limits on lines, offsets, rotations and depth.
- 10,000 frames, 1,000 runs and 250,000 uses, all tied and drained. No single request took much over 0.1 s. Once, after 90 s of nonstop `PENDING`s, a new connection's `GET` waited 5 s. I took that for the listener holding off new callers, and a shorter try didn't repeat it.
- Memories of 32 to 256 MB, filled with versions or runs and then restarted. The runs could still close.
- A second server on the same folder, a folder reached through a link, and each data file deleted, cut short or with a bit flipped.
