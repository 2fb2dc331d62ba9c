// Decides which workflows have to wait because they're still changing. Those stay as they were at
// the previous look, so that the others can be reported.
import ./activity { Activity }
import ./files { Look }

// A path is busy if it has changed after `settled_at`, and recent if it has after `recent_at`.
internal data Cutoff { settled_at: MonotonicTime, recent_at: MonotonicTime }

// `look` is the folder as it's reported. `busy` has the paths that something in it is waiting for,
// and `moved_to` says where each waiting file or unreadable folder is by now. It's complete if
// nothing at all was busy. `unsettled` has the paths that are busy or waiting.
internal data View {
  look: Look = Look {},
  busy: List<Text> = [],
  moved_to: Map<Text, Text> = Map(),
  is_complete: Bool = true,
  unsettled: Set<Text> = Set(),
}

// Returns the workflows that only have the contents that they had before.
internal fn View.unread(self) -> Set<Text> {
  Set.of(@look.snapshot.keys().filter(name => @unsettled.has(name) or @look.is_blocked(name)))
}

// Returns `fresh`, with what `last` had in place of whatever has to wait.
internal fn hold_back(last: View, fresh: Look, activity: Activity, cutoff: Cutoff) -> View {
  // Nothing half saved is used: a busy name only ever has contents that were there before.
  claim every name, file in result.look.snapshot {
    if is_busy(name, fresh, activity, cutoff) { had_contents(last.look, file.contents) }
  }

  // Nor is it used under any other name of a file that's being written.
  claim every name, file in result.look.snapshot {
    if shares_a_write(name, fresh, activity, cutoff) { had_contents(last.look, file.contents) }
  }

  previous = last.look
  moved_to = Map.of(previous.names(), name => {
    (copy name, activity.follow(last.moved_to.get(name) else name))
  })

  names = Set.of(previous.names() + fresh.names()).keys().sorted()
  busy =
    Set.of(names + moved_to.values()).keys().filter(path => is_busy(path, fresh, activity, cutoff))

  prove every name in names {
    if is_busy(name, fresh, activity, cutoff) { busy.has(name) }
  }

  links = names_being_written(fresh, activity, cutoff)
  var waiting = Set.of(busy)
  waiting.extend(links)

  // A file that keeps moving waits under its old name, however long ago it left that. One whose
  // later moves may have been lost can't be told from a deleted one, so it waits too.
  for name, place in moved_to {
    if place == name or fresh.has(name) { continue }
    is_astray = activity.has_lost_events and not fresh.has(place)
    if is_astray or waiting.has(place) { waiting.extend([name, place]) }
  }

  recent =
    names.filter(name => activity.has_lost_events or activity.has_changed(name, cutoff.recent_at))
  add_other_halves(edit waiting, recent, previous, fresh)

  // If one of a rename's names has settled and the other hasn't, the file is at its new name.
  var vacated = Set<Text>()
  for name, place in moved_to {
    invariant every path, file in fresh.snapshot {
      if busy.has(path) or links.has(path) {
        waiting.has(path) or had_contents(previous, file.contents)
      }
    }

    if waiting.has(name) == waiting.has(place) { continue }
    if previous.snapshot.get(name)?.contents != fresh.snapshot.get(place)?.contents { continue }
    if waiting.has(name) { vacated.add(name) } else { waiting.swap_remove(place) }
  }

  present = names.filter(name => not (waiting.has(name) and vacated.has(name)))
  View {
    look: combine(present, waiting, previous, fresh),
    busy,
    moved_to: moved_to.filter((name, place) => waiting.has(name) and waiting.has(place)),
    is_complete: activity.is_still_since(cutoff.settled_at),
    unsettled: Set.of(busy).union(waiting),
  }
}

// A view for a comparison, which also has a line for each workflow that's still changing.
internal type Survey { internal view: View, changing: Map<Text, Text> }

// `shown` is what the user calls the folder. The rest is what `hold_back` made the view from.
internal fn Survey.new(
  take view: View,
  shown: Str,
  fresh: Look,
  activity: Activity,
  cutoff: Cutoff,
) -> Survey {
  changing = Map.of(view.changing_names(fresh, activity, cutoff), name => {
    (copy name, "{if name.is_empty() { shown } else { name }}: still changing")
  })

  Survey { view, changing }
}

internal fn Survey.is_settled(self) -> Bool { @changing.is_empty() }

// Returns a line for each thing that keeps the view from being the whole folder as it is.
internal fn Survey.trouble(self) -> List<Text> {
  @view.look.obstacles.filter((path, _) => not @changing.has(path)).values() + @changing.values()
}

// A workflow that keeps moving has had many names, and is told of under one.
fn View.changing_names(self, fresh: Look, activity: Activity, cutoff: Cutoff) -> List<Text> {
  kept = @look.names().filter(name => @unsettled.has(name))
  var places = Set.of(kept.map(name => @moved_to.get(name) else name))
  found =
    fresh.names().filter(name => @unsettled.has(name) and not places.has(activity.follow(name)))
  places.extend(found.map(name => activity.follow(name)))

  // A file that keeps being moved aside may have been missing at every look.
  missed = activity.files_changed(cutoff.settled_at)
    .filter(name => files.is_workflow_name(name) and not @look.has(name) and not fresh.has(name))
    .map(name => activity.follow(name))
    .filter(place => not places.has(place))

  // A subfolder may move too fast for anyone to see whether it has workflows.
  places.extend(missed + fresh.entered.map(name => activity.follow(name)))
  unseen = activity.moved_folders.keys().filter(path => {
    activity.has_changed(path, cutoff.settled_at)
      and not places.any(place => place == path or place.starts_with("{path}/"))
  })

  (kept + found + missed + unseen).sorted()
}

spec fn had_contents(look: Look, contents: [u8]) -> Bool {
  any _, file in look.snapshot { file.contents == contents }
}

spec fn shares_a_write(name: Text, fresh: Look, activity: Activity, cutoff: Cutoff) -> Bool {
  fresh.snapshot.get(name) is some(file) and any other, same in fresh.snapshot {
    same.id == file.id and is_being_written(other, fresh, activity, cutoff)
  }
}

// A file that has long been open for writing needn't wait, since `fresh` has its earlier contents.
fn is_busy(path: Str, fresh: Look, activity: Activity, cutoff: Cutoff) -> Bool {
  activity.has_changed(path, cutoff.settled_at)
    and not (fresh.obstacles.has(path) and activity.is_slow_save(path, cutoff.settled_at))
}

fn is_being_written(path: Str, fresh: Look, activity: Activity, cutoff: Cutoff) -> Bool {
  activity.was_written(path, cutoff.settled_at) and is_busy(path, fresh, activity, cutoff)
}

// A write is only announced under the name that it's made through, but changes all of a file's hard
// links. A move or a removal leaves the others as they were.
fn names_being_written(fresh: Look, activity: Activity, cutoff: Cutoff) -> List<Text> {
  claim every name: Text {
    result.has(name) == shares_a_write(name, fresh, activity, cutoff)
  }

  written = fresh.snapshot.filter((name, _) => is_being_written(name, fresh, activity, cutoff))
  ids = Set.of(written.map((_, file) => file.id))
  fresh.snapshot.keys().filter(name => ids.has(fresh.snapshot[name].id))
}

// A rename can be two steps, such as a copy and a deletion, and the cutoff may fall between them.
// So a recent change also waits if it gains or loses the same contents as one that's waiting.
fn add_other_halves(edit waiting: Set<Text>, recent: [Text], previous: Look, fresh: Look) {
  claim every name in old waiting { waiting.has(name) }

  loop {
    in_flux = Set.of(waiting.keys().flat_map(name => changed_contents(name, previous, fresh)))
    halves = recent.filter(name => {
      not waiting.has(name)
        and changed_contents(name, previous, fresh).any(each => in_flux.has(each))
    })

    if halves.is_empty() { return }
    waiting.extend(halves)
  }
}

// Returns the contents that a name has lost and gained.
fn changed_contents(name: Str, previous: Look, fresh: Look) -> List<List<u8>> {
  versions = [previous.snapshot.get(name)?.contents, fresh.snapshot.get(name)?.contents]
  if versions[0] == versions[1] { [] } else { versions.filter_map(contents => contents) }
}

fn combine(names: [Text], waiting: Set<Text>, previous: Look, fresh: Look) -> Look {
  claim every name, file in result.snapshot {
    names.has(name)
      and (if waiting.has(name) { previous } else { fresh }).snapshot.get(name) == file
  }

  var look = Look {}
  for name in names {
    source = if waiting.has(name) { previous } else { fresh }
    if source.snapshot.get(name) is some(file) { look.snapshot[name] = file }
  }

  look.obstacles = fresh.obstacles.filter((name, _) => not waiting.has(name))
  for name, line in previous.obstacles {
    if waiting.has(name) { look.obstacles[name] = line }
  }

  look.obstacle_names = fresh.obstacle_names.filter((_, name) => not waiting.has(name))
  for id, name in previous.obstacle_names {
    if waiting.has(name) and not look.obstacle_names.has(id) { look.obstacle_names[id] = name }
  }

  look
}
