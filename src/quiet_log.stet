// Keeps a client that's refused again and again from flooding the log.
import error
import net
import serving
import system
import tasks

// ## Refusals

const interval = 10s

// Logs the first refusal for each cause at once, and then one line in each interval, with a count.
pub locked port Refusals = Tallies { add, flush }
default Refusals = Tallies {}

// The keys are messages from the code, with nothing that a client sent, so there are only a few.
type Tallies { by_cause: Map<Text, Tally> = Map() }

type Tally { line: LogLine, logged: MonotonicTime, unlogged: Int = 0 }

fn Tally.log_if_due(edit self) {
  now = Clock.monotonic()
  if @unlogged == 0 or now - @logged < interval { return }
  Log.line("{@line} (refusals since last logged: {@unlogged})")
  @logged = now
  @unlogged = 0
}

pub fn Tallies.add(edit self, failure: error.Error) {
  line: LogLine = "can't save a change: {failure}"
  if edit @by_cause.get(line.unquoted()) is some(tally) {
    tally.unlogged += 1
    return tally.log_if_due()
  }

  Log.line(line)
  @by_cause[line.unquoted()] = Tally { line, logged: Clock.monotonic() }
}

fn Tallies.flush(edit self) {
  for _, edit tally in @by_cause { tally.log_if_due() }
}

// Runs until it's canceled, so that the last refusals of a burst are logged too.
pub fn keep_flushing() {
  while tasks.sleep(1s) is :woke { Refusals.flush() }
}

// ## The store's own lines

// The store logs these each time that it tries a failing disk again.
const retry_lines: List<Text> = [
  "store: a write failed",
  "store: a sync failed",
  "store: WARNING: the disk is full",
  "store: recovered from a disk failure",
]

// For each of those, the second from which it may be logged again. The store logs with its lock
// held, so these can't be kept behind another lock.
const quiet_until = serving.Counters.new(retry_lines.size)

// Passes each of those lines on once an hour, and every other line as it comes.
pub data StoreLog { started: MonotonicTime }

pub StoreLog is Log {
  forward is_enabled

  fn line(self, line: LogLine) {
    if @lets_through(line) { Log.line(line) }
  }

  fn record(self, record: system.LogRecord) {
    if @lets_through(record.message) { Log.record(record) }
  }
}

fn StoreLog.lets_through(self, message: Str) -> Bool {
  kind = retry_lines.find_where(start => message.starts_with(start)) else return true
  counter = quiet_until.id(kind)
  now = (Clock.monotonic() - @started).seconds()
  (until, next) = (ProcessCounters.count(counter), now + 1h.seconds())
  if now < until or not ProcessCounters.take(counter, next - until, next) { return false }
  ProcessCounters.keep(counter, next - until)
  true
}
