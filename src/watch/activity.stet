// What the system has lately announced below the folder: which paths changed when, and what moved.
import system
import unix

// `writing_since` is set while nothing but writes has happened to a file, not even a close.
// `is_file` is cleared once the file is known to have another name.
type Touch { at: MonotonicTime, writing_since: MonotonicTime? = none, is_file: Bool = false }

type Departure { at: MonotonicTime, path: Text }
type Move { from: Text, to: Text }

// In `touches`, the empty path stands for the whole folder. `departures` has the first half of each
// move by its id, until the second half comes. Once `has_lost_events` is set, it stays so until the
// folder is still. `moved_folders` has the latest name of each subfolder that has moved.
// `writes` says when each name was last written through.
internal type Activity {
  heard_at: MonotonicTime = MonotonicTime.distant_past(),
  internal readonly has_lost_events: Bool = false,
  touches: Map<Text, Touch> = Map(),
  writes: Map<Text, MonotonicTime> = Map(),
  departures: Map<Int, Departure> = Map(),
  moves: List<Move> = [],
  internal moved_folders: Set<Text> = Set(),
}

internal fn Activity.new() -> Activity { Activity {} }

// Notes a change that was found without an event. Such changes may be noted in any order.
internal fn Activity.touch(edit self, path: Str, at: MonotonicTime) {
  @heard_at = max(@heard_at, at)
  @touches[path] = Touch { at }
}

internal fn Activity.hear(edit self, change: unix.Change, now: MonotonicTime) {
  @heard_at = now
  if change.kind is :events_lost {
    @has_lost_events = true
    return
  }

  // A folder's new mode or time leaves the files in it as they were.
  if change.is_folder and change.kind is :metadata_changed | :unreadable { return }

  path = system.decode_file_name(change.name)
  since = @touches.get(path)?.writing_since else now
  @touches[path] = Touch {
    at: now,
    writing_since: if change.kind is :written { since } else { none },
    is_file: not change.is_folder,
  }

  if change.kind is :written | :closed_after_write and not change.was_listed { @writes[path] = now }

  if change.kind is :moved_away {
    @departures[change.move_id] = Departure { at: now, path }
  } else if change.kind is :moved_here and @departures.swap_remove(change.move_id) is some(start) {
    @moves.push(Move { from: start.path, to: path })
    if edit @touches.get(start.path) is some(left) { left.is_file = false }
    if change.is_folder {
      @moved_folders.swap_remove(start.path)
      @moved_folders.add(path)
    }
  } else if change.kind is :removed {
    @moved_folders.swap_remove(path)
  }
}

internal fn Activity.is_still_since(self, time: MonotonicTime) -> Bool { @heard_at <= time }

// Lost events no longer matter once the folder has been still throughout a look.
internal fn Activity.recover_if_still_since(edit self, time: MonotonicTime) {
  if @is_still_since(time) { @has_lost_events = false }
}

// Returns whether this path, or a folder above it, has changed after `time`.
internal fn Activity.has_changed(self, path: Str, time: MonotonicTime) -> Bool {
  var part = path
  while not (@touches.get(part) is some(touch) and touch.at > time) {
    if part.is_empty() { return false }
    part = folder_of(part)
  }

  true
}

// Returns the files that have changed after `time`, even if they're gone.
internal fn Activity.files_changed(self, time: MonotonicTime) -> List<Text> {
  @touches.filter((_, touch) => touch.is_file and touch.at > time).keys()
}

internal fn Activity.was_written(self, path: Str, time: MonotonicTime) -> Bool {
  @writes.get(path) is some(at) and at > time
}

// Returns whether this file was being written by `time`, and hasn't been closed or moved since.
internal fn Activity.is_slow_save(self, path: Str, time: MonotonicTime) -> Bool {
  @touches.get(path)?.writing_since is some(since)
    and since <= time
    and not @has_changed(folder_of(path), time)
}

fn folder_of(path: Str) -> Str { path[..path.find_last('/') else 0] }

// Returns where the moves have taken what was at `path`.
internal fn Activity.follow(self, path: Str) -> Text {
  var place = copy path
  if not @has_changed(path, MonotonicTime.distant_past()) { return place }

  for move in @moves {
    if place.strip_prefix(move.from) is some(rest) and rest.get(0) is none | some('/') {
      place = "{move.to}{rest}"
    }
  }

  place
}

// Forgets the moves, and whatever else happened by `time`.
internal fn Activity.forget(edit self, time: MonotonicTime) {
  @touches.retain((_, touch) => touch.at > time)
  @writes.retain((_, at) => at > time)
  @departures.retain((_, departure) => departure.at > time)
  @moved_folders.retain(path => @touches.has(path))
  @moves.clear()
}
