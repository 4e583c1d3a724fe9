// Starts and stops the built server, which PROGRAM names.
import exec
import io
import net
import settings

const log_file = "log"

// Returns the port that the server listens on, unless its Setup has another.
pub fn port() -> net.Port { settings.port("PORT") else panic("PORT isn't set") }

pub data Setup {
  folder: Text = "data",
  requires_data: Bool = false,
  port: net.Port? = none,
  more_options: List<Text> = [],
  megabytes: Int? = none,  // the memory limit
  max_files: Int? = none,
  keeps_log: Bool = false,  // for `log` to read
}

pub type Launch = listening(exec.Child) | exited(code: Int)

// Returns once the server says that it's listening, or has exited without saying so.
pub fn launch(setup: Setup) -> Launch {
  :started(server) =
    exec.start(setup.command(), setup.process_options()) else panic("the server can't be run")
  if Exec.stream(server, :output)?.next() is not none { return :listening(server) }
  :exited(code) = exec.wait_for_end(server) else panic("the server was killed as it started")
  :exited(code)
}

pub fn start(setup: Setup = Setup {}) -> exec.Child {
  :listening(server) = launch(setup) else panic("the server didn't start")
  server
}

pub fn kill(take server: exec.Child) { _ = exec.stop(server, :kill, 10s) }

// Returns what has been logged by the latest server whose Setup had `keeps_log`.
pub fn log() -> Text { io.read_text(log_file) }

fn Setup.command(self) -> exec.Command {
  program = Env.get("PROGRAM") else panic("PROGRAM isn't set")
  options: List<Text> = ["--listen", "127.0.0.1:{@port else port()}", "--data", @folder]
  exec.any_program(program, options + @more_options)
}

fn Setup.process_options(self) -> exec.Start {
  var options = exec.Start { output: :pipe, error: :inherit }
  if @keeps_log { options.error = :file(log_file, :truncate) }
  if @requires_data {
    options.settings.push(exec.EnvVar { name: "DATA_THERE", value: "1" })
  }

  if @megabytes is some(limit) {
    options.settings.push(exec.any_env("STET_MEMORY", "{limit}M"))
  }

  if @max_files is some(limit) {
    options.limits.push(exec.ResourceLimit { resource: :files, soft: limit, hard: limit })
  }

  options
}
