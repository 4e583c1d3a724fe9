// Starts the built server on a small cell, and gives its disk faults.
import exec
import io
import system
import ./support/broker { Setup }
import ./support/clients { at, check }

pub fn whole_set() -> Text {
  "RECALIBRATE_SET {List.filled_by(64, i => "f{i} {at(0)}").join(" ")}"
}

// Run 1 uses a's version 1, and version 2 is queued. No run uses f0 to f63.
pub fn start_cell(setup: Setup) -> exec.Child {
  server = broker.start(setup)
  check("DEFINE a base {at(1)}", "OK 1")
  for i in 0..64 { check("DEFINE f{i} base {at(0)}", "OK 1") }
  check("OPEN weld a", "OK 1")
  check("RECALIBRATE a {at(10)}", "OK 2 queued 1")
  server
}

// Has strace delay or fail the server's system calls while `work` runs. If this machine doesn't
// allow that, the script is marked as skipped.
pub fn with_disk_fault<E>(server: exec.Child, calls: Str, fault: Str, work: fn() fails E) {
  options = "-f -o /dev/null -p {Exec.pid(server)} -e trace={calls} -e inject={calls}:{fault}"
  command = exec.any_program("strace", options.words().map(word => "{word}"))
  :started(tracer) = exec.start(command, exec.Start { error: :pipe }) else return skip()
  if not (Exec.stream(tracer, :error)?.next()?.contains(" attached") else false) { return skip() }

  work()
  _ = exec.stop(tracer, :kill, 10s)
}

fn skip() {
  file = Env.get("SKIP_FILE") else panic("strace can't attach to the server")
  io.save(system.any_path(file), "strace can't attach to the server") catch e { panic("{e}") }
}
