// A slow, plain broker, written from SPEC.md and README.md. It calls none of the real code. Each
// run remembers the versions that it was given, and every pose is an offset along x.

pub table Part | parent: Str {
  pallet       | "base"
  nest         | "pallet"
  pin          | "nest"
  tool         | "base"
}

pub type RunNumber = Int where 1 <= it <= 4

pub type Step =
  | open
  | get(RunNumber, Part)
  | close(RunNumber)
  | recalibrate(Part, u8)
  | compose(Part)
  | versions(Part)
  | pending

pub fn Step.line(self) -> Text {
  match self {
    :open => "OPEN weld"
    :get(run, part) => "GET {run} {part.name}"
    :close(run) => "CLOSE {run}"
    :recalibrate(part, x) => "RECALIBRATE {part.name} {x} 0 0 0 0 0 1"
    :compose(part) => "COMPOSE {part.name}"
    :versions(part) => "VERSIONS {part.name}"
    :pending => "PENDING"
  }
}

// These bring a new server to the state that a new Model is in.
pub fn setup_lines() -> List<Text> {
  Part.all.map(part => "DEFINE {part.name} {part.parent} 0 0 0 0 0 0 1")
}

// A frame's version is the number of offsets that have taken effect.
data History { applied: List<Int> = [0], queued: List<Int> = [] }
data ModelRun { is_open: Bool = true, versions: Map<Part, Int> = Map() }

pub type Model {
  frames: Map<Part, History> = Map.of(Part.all, part => (part, History {})),
  runs: List<ModelRun> = [],
}

pub fn Model.new() -> Model { Model {} }

// Takes a step, and returns the reply that the server should give.
pub fn Model.reply(edit self, step: Step) -> Text {
  match step {
    :open => {
      @runs.push(ModelRun {})
      "OK {@runs.size}"
    }
    :get(run, part) => {
      if not @is_open(run) { return "ERR no_such_run" }
      for link in lineage(part) {
        _ = @runs[run - 1].versions.get_or_insert(link, @version(link))
      }

      @transform(part, link => @runs[run - 1].versions[link])
    }
    :close(run) => {
      if not @is_open(run) { return "ERR no_such_run" }
      @runs[run - 1].is_open = false
      @apply_queues()
      "OK"
    }
    :recalibrate(part, x) => {
      @frames[part].queued.push(x)
      @apply_queues()
      if @frames[part].queued.is_empty() { return "OK {@version(part)} current" }
      "OK {@newest_version(part)} queued {@users(part).join(" ")}"
    }
    :compose(part) => @transform(part, link => @version(link))
    :versions(part) => listing(@version_lines(part))
    :pending => listing(@pending_lines())
  }
}

fn lineage(part: Part) -> List<Part> {
  parent = Part.from_name(part.parent) else return [part]
  [part] + lineage(parent)
}

fn listing(lines: [Text]) -> Text {
  header: Text = if lines.size > 100 { "OK 100 more" } else { "OK {lines.size}" }
  header + lines.first_items(100).map(line => "\n{line}").join("")
}

fn Model.is_open(self, run: Int) -> Bool { @runs.get(run - 1)?.is_open else false }

fn Model.version(self, part: Part) -> Int { @frames[part].applied.size }

fn Model.newest_version(self, part: Part) -> Int { @version(part) + @frames[part].queued.size }

fn Model.users(self, part: Part) -> List<Text> {
  var users = List<Text>()
  for index, run in @runs {
    if run.is_open and run.versions.get(part) == @version(part) { users.push("{index + 1}") }
  }

  users
}

fn Model.apply_queues(edit self) {
  for part in Part.all {
    while not @frames[part].queued.is_empty() and @users(part).is_empty() {
      x = @frames[part].queued.remove(0)
      @frames[part].applied.push(x)
    }
  }
}

fn Model.transform(self, part: Part, version_of: fn(Part) -> Int) -> Text {
  x = lineage(part).sum(link => @frames[link].applied[version_of(link) - 1])
  stamps = lineage(part).map(link => "{link.name}@{version_of(link)}")
  "OK {x} 0 0 0 0 0 1 {stamps.join(" ")}"
}

fn Model.version_lines(self, part: Part) -> List<Text> {
  history = @frames[part]
  statuses = List.filled(history.applied.size - 1, "past")
    + ["current"]
    + List.filled(history.queued.size, "queued")
  offsets = history.applied + history.queued
  List.filled_by(offsets.size, i => "{i + 1} {statuses[i]} {offsets[i]} 0 0 0 0 0 1")
}

fn Model.pending_lines(self) -> List<Text> {
  Part.all
    .filter(part => not @frames[part].queued.is_empty())
    .map(part => "{part.name} {@version(part)} {@newest_version(part)} {@users(part).join(" ")}")
    .sorted()
}
