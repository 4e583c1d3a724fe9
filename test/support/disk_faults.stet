// Gives the built server's disk faults.
import exec
import io
import system

pub const syncs = "fsync,fdatasync"

// Has strace delay or fail the server's system calls while `work` runs. If this machine doesn't
// allow that, the script is marked as skipped.
pub fn with_disk_fault<E>(server: exec.Child, calls: Str, fault: Str, work: fn() fails E) {
  options = "-f -o /dev/null -p {Exec.pid(server)} -e trace={calls} -e inject={calls}:{fault}"
  command = exec.any_program("strace", options.words().map(word => "{word}"))
  :started(tracer) = exec.start(command, exec.Start { error: :pipe }) else return skip()
  if not (Exec.stream(tracer, :error)?.next()?.contains(" attached") else false) { return skip() }

  work()
  _ = exec.stop(tracer, :kill, 10s)
}

fn skip() {
  file = Env.get("SKIP_FILE") else panic("strace can't attach to the server")
  io.save(system.any_path(file), "strace can't attach to the server") catch e { panic("{e}") }
}
