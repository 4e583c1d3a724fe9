// A slow, plain broker, written from SPEC.md and README.md. It calls none of the real code. Each
// run remembers the versions that it was given.
import ./exact_poses { ExactPose, Placement }

// One name begins with another, which a lookup by prefix could confuse with it.
pub type Part = pallet | nest | pin | pin2 | tool | base

pub type RunNumber = Int where 1 <= it <= 5
type VersionNumber = Int where 0 <= it <= 3

pub type Entry = (Part, Placement)

pub type Step =
  | define(Part, parent: Part, Placement)
  | remove(Part)
  | recalibrate(Part, Placement)
  | recalibrate_set(Entry, Entry?, Entry?)
  | open
  | open_with(Part, Part?, Part?)
  | get(RunNumber, Part)
  | close(RunNumber)
  | drain(Part)
  | undrain(Part)
  | compose(Part, reference: Part?)
  | frames(after: Part?)
  | versions(Part, after: VersionNumber?)
  | pending(after: Part?)
  | drains(after: Part?)
  | runs(after: RunNumber?)
  | uses(RunNumber, after: Part?)

pub fn Step.line(self) -> Text {
  match self {
    :define(part, parent, place) => "DEFINE {part.name} {parent.name} {place.pose().words()}"
    :remove(part) => "REMOVE {part.name}"
    :recalibrate(part, place) => "RECALIBRATE {part.name} {place.pose().words()}"
    :recalibrate_set(_, _, _) => {
      words = @entries().map(((part, place)) => "{part.name} {place.pose().words()}")
      "RECALIBRATE_SET {words.join(" ")}"
    }
    :open => "OPEN weld"
    :open_with(_, _, _) => "OPEN weld {@named_parts().map(part => part.name).join(" ")}"
    :get(run, part) => "GET {run} {part.name}"
    :close(run) => "CLOSE {run}"
    :drain(part) => "DRAIN {part.name}"
    :undrain(part) => "UNDRAIN {part.name}"
    :compose(part, reference) => "COMPOSE {part.name}{optional_name(reference)}"
    :frames(after) => "FRAMES{optional_name(after)}"
    :versions(part, after) => "VERSIONS {part.name}{optional_number(after)}"
    :pending(after) => "PENDING{optional_name(after)}"
    :drains(after) => "DRAINS{optional_name(after)}"
    :runs(after) => "RUNS{optional_number(after)}"
    :uses(run, after) => "USES {run}{optional_name(after)}"
  }
}

fn Step.entries(self) -> List<Entry> {
  :recalibrate_set(first, second, third) = self else return []
  [some(first), second, third].filter_map(entry => entry)
}

fn Step.named_parts(self) -> List<Part> {
  :open_with(first, second, third) = self else return []
  [some(first), second, third].filter_map(part => part)
}

fn optional_name(part: Part?) -> Text { part.map(given => " {given.name}") else "" }

fn optional_number(number: Int?) -> Text { number.map(given => " {given}") else "" }

// A frame's version is the number of poses that have taken effect.
data History { parent: Part, applied: List<ExactPose>, queued: List<ExactPose> = [] }
data ModelRun { is_open: Bool = true, versions: Map<Part, Int> = Map() }

pub type Model {
  frames: Map<Part, History> = Map(),
  removed: Map<Part, List<ExactPose>> = Map(),  // the poses that each removed name has had
  runs: List<ModelRun> = [],
  waiting_sets: List<List<Part>> = [],
  drained: List<Part> = [],  // the frames that were named by the drains that haven't ended
}

pub fn Model.new() -> Model { Model {} }

// Takes a step, and returns the reply that the server should give.
pub fn Model.reply(edit self, step: Step) -> Text {
  if @error(step) is some(word) { return "ERR {word}" }
  if @turned_away_by(step) is some(part) { return "ERR draining {part.name}" }

  match step {
    :define(part, parent, place) => {
      var applied = @removed.swap_remove(part) else []
      applied.push(place.pose())
      @frames[part] = History { parent, applied }
      "OK {@version(part)}"
    }
    :remove(part) => {
      @removed[part] = @frames[part].applied
      _ = @frames.swap_remove(part)
      "OK"
    }
    :recalibrate(part, place) => {
      @frames[part].queued.push(place.pose())
      @apply_queues()
      if @frames[part].queued.is_empty() { return "OK {@version(part)} current" }
      "OK {@newest_version(part)} queued {@awaited_runs(part).join(" ")}"
    }
    :recalibrate_set((first, _), _, _) => {
      for (part, place) in step.entries() { @frames[part].queued.push(place.pose()) }
      parts = step.entries().map(((part, _)) => part)
      @waiting_sets.push(parts)
      @apply_queues()
      stamps = parts.map(part => "{part.name}@{@newest_version(part)}").join(" ")
      if @frames[first].queued.is_empty() { return "OK {stamps} current" }
      "OK {stamps} queued {@awaited_runs(first).join(" ")}"
    }
    :open | :open_with(_, _, _) => {
      links = step.named_parts().flat_map(part => @lineage(part))
      @runs.push(ModelRun { versions: Map.of(links, link => (link, @version(link))) })
      "OK {@runs.size}"
    }
    :get(run, part) => {
      for link in @lineage(part) {
        _ = @runs[run - 1].versions.get_or_insert(link, @version(link))
      }

      @transform(part, :base, link => @runs[run - 1].versions[link])
    }
    :close(run) => {
      @runs[run - 1].is_open = false
      @apply_queues()
      "OK"
    }
    :drain(part) => {
      if @frames[part].queued.is_empty() { return "OK current" }
      @drained.push(part)
      "OK queued {@awaited_runs(part).join(" ")}"
    }
    :undrain(part) => {
      tied = @tied_to(part)
      @drained.retain(named => not tied.has(named))
      "OK"
    }
    :compose(part, reference) => @transform(part, reference else :base, link => @version(link))
    :frames(after) => listing(@parts_after(after).map(part => @frame_line(part)))
    :versions(part, after) => listing(@version_lines(part, after else 0))
    :pending(after) => listing(@pending_lines(@parts_after(after)))
    :drains(after) =>
      listing(@pending_lines(@parts_after(after).filter(part => @is_draining(part))))
    :runs(after) => listing(@run_lines(after else 0))
    :uses(run, after) => listing(@use_lines(run, after))
  }
}

// Returns whether a step has nothing to save, since it's a query, is refused, or asks for what's
// already so.
pub fn Model.only_reads(self, step: Step) -> Bool {
  if @error(step) is not none or @turned_away_by(step) is not none { return true }

  match step {
    :define(_, _, _) | :remove(_) | :recalibrate(_, _) | :recalibrate_set(_, _, _) => false
    :open | :open_with(_, _, _) | :close(_) => false
    :drain(part) => @frames[part].queued.is_empty() or @is_draining(part)
    :undrain(part) => not @is_draining(part)
    :get(run, part) => @lineage(part).all(link => @runs[run - 1].versions.has(link))
    :compose(_, _) | :frames(_) | :versions(_, _) | :runs(_) | :uses(_, _) => true
    :pending(_) | :drains(_) => true
  }
}

fn Model.error(self, step: Step) -> Text? {
  match step {
    :define(part, _, _) if @knows(part) => "frame_exists"
    :get(run, _) | :close(run) | :uses(run, _) if not @is_open(run) => "no_such_run"
    :recalibrate(:base, _) | :versions(:base, _) => "base_is_fixed"
    :define(_, part, _) | :recalibrate(part, _) | :get(_, part) | :versions(part, _)
      if not @knows(part) => "no_such_frame"
    :drain(part) | :undrain(part) => @error(:recalibrate(part, Placement {}))
    :remove(part) => @error(:recalibrate(part, Placement {})) else @removal_error(part)
    :recalibrate_set(_, _, _) => @set_error(step.entries())
    :open_with(_, _, _) if not step.named_parts().all(part => @knows(part)) => "no_such_frame"
    :compose(part, reference) if not (@knows(part) and @knows(reference else :base)) =>
      "no_such_frame"
    else => none
  }
}

fn Model.removal_error(self, part: Part) -> Text? {
  if @frames.values().any(other => other.parent == part) { return "has_children" }
  if @users(part).is_empty() and @frames[part].queued.is_empty() { none } else { "in_use" }
}

// Any mistake's error would do, and this looks for them in the order that the server does.
fn Model.set_error(self, entries: [Entry]) -> Text? {
  if Set.of(entries.map(((part, _)) => part)).size < entries.size { return "repeated_frame" }
  entries.filter_map(((part, place)) => @error(:recalibrate(part, place))).first()
}

// Returns the first frame that turns away a step which has no other error.
fn Model.turned_away_by(self, step: Step) -> Part? {
  (run, parts) = match step {
    :get(number, part) => (Int(number), copy [part][..])
    else => (@runs.size + 1, step.named_parts())
  }

  parts.flat_map(part => @lineage(part)).first_where(link => {
    @is_draining(link) and @awaited_runs(link).all(other => other.to_int() is some(n) and n < run)
  })
}

fn Model.knows(self, part: Part) -> Bool { part is :base or @frames.has(part) }

fn Model.is_open(self, run: Int) -> Bool { @runs.get(run - 1)?.is_open else false }

fn Model.lineage(self, part: Part) -> List<Part> {
  if part is :base { [] } else { [part] + @lineage(@frames[part].parent) }
}

fn Model.version(self, part: Part) -> Int { @frames[part].applied.size }

fn Model.newest_version(self, part: Part) -> Int { @version(part) + @frames[part].queued.size }

fn Model.users(self, part: Part) -> List<Text> {
  var users = List<Text>()
  for index, run in @runs {
    if run.is_open and run.versions.get(part) == @version(part) { users.push("{index + 1}") }
  }

  users
}

// Returns the frame and all that a chain of waiting sets ties it to.
fn Model.tied_to(self, part: Part) -> List<Part> {
  var tied: List<Part> = [part]
  while @waiting_sets.first_where(set => reaches_beyond(set, tied)) is some(set) {
    for member in set { tied.push_unique(member) }
  }

  tied
}

fn reaches_beyond(set: [Part], tied: [Part]) -> Bool {
  set.any(member => tied.has(member)) and not set.all(member => tied.has(member))
}

fn Model.awaited_runs(self, part: Part) -> List<Text> {
  users = @tied_to(part).flat_map(tied => @users(tied))
  List.filled_by(@runs.size, index => "{index + 1}").filter(run => users.has(run))
}

fn Model.is_draining(self, part: Part) -> Bool { @tied_to(part).any(tied => @drained.has(tied)) }

fn Model.apply_queues(edit self) {
  free = @frames.keys().filter(part => @awaited_runs(part).is_empty())
  for part in free {
    while not @frames[part].queued.is_empty() {
      pose = @frames[part].queued.remove(0)
      @frames[part].applied.push(pose)
    }
  }

  @waiting_sets.retain(set => not set.all(part => free.has(part)))
  @drained.retain(part => not free.has(part))
}

// ## Transforms

// This always goes by way of the base, which the server doesn't.
fn Model.transform(self, part: Part, reference: Part, version_of: fn(Part) -> Int) -> Text {
  pose = @in_base(part, version_of).then(@in_base(reference, version_of).inverse())
  (up, down) = (@lineage(part), @lineage(reference))
  links = up.filter(link => not down.has(link)) + down.filter(link => not up.has(link))
  "OK {pose.words()}{links.map(link => " {link.name}@{version_of(link)}").join("")}"
}

fn Model.in_base(self, part: Part, version_of: fn(Part) -> Int) -> ExactPose {
  var pose = ExactPose {}
  for link in @lineage(part) {
    pose = pose.then(@frames[link].applied[version_of(link) - 1])
  }

  pose
}

// ## Listings

fn listing(lines: [Text]) -> Text {
  header: Text = if lines.size > 100 { "OK 100 more" } else { "OK {lines.size}" }
  header + lines.first_items(100).map(line => "\n{line}").join("")
}

fn Model.parts_after(self, after: Part?) -> List<Part> {
  @frames.keys().filter(part => part.name > (after?.name else "")).sorted_by(part => part.name)
}

fn Model.frame_line(self, part: Part) -> Text {
  parent = @frames[part].parent
  "{part.name} {parent.name} {@version(part)} {@newest_version(part)} {@users(part).size}"
}

fn Model.version_lines(self, part: Part, after: Int) -> List<Text> {
  history = @frames[part]
  statuses = List.filled(history.applied.size - 1, "past")
    + ["current"]
    + List.filled(history.queued.size, "queued")
  var lines = List<Text>()
  for index, pose in history.applied + history.queued {
    if index >= after { lines.push("{index + 1} {statuses[index]} {pose.words()}") }
  }

  lines
}

fn Model.pending_lines(self, parts: [Part]) -> List<Text> {
  parts
    .filter(part => not @frames[part].queued.is_empty())
    .map(
      part => "{part.name} {@version(part)} {@newest_version(part)} {@awaited_runs(part).join(" ")}"
    )
}

fn Model.run_lines(self, after: Int) -> List<Text> {
  var lines = List<Text>()
  for index, run in @runs {
    if run.is_open and index >= after { lines.push("{index + 1} weld {run.versions.size}") }
  }

  lines
}

fn Model.use_lines(self, run: Int, after: Part?) -> List<Text> {
  versions = @runs[run - 1].versions
  @parts_after(after).filter(part => versions.has(part)).map(part => "{part.name} {versions[part]}")
}
