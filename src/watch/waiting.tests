import system { FileTime }
import unix
import ./snapshots { File, FileId }

fn look_with(names: [Str]) -> Look {
  file = File {
    id: FileId { device: 0, inode: 1 },
    modified: FileTime.from_seconds(0),
    contents: [],
  }

  Look { snapshot: Map.of(names, name => (copy name, file)) }
}

test "a file whose later moves were lost waits, whether it's found or not" {
  now = Clock.monotonic()
  var activity = Activity()
  activity.hear(unix.Change { id: 0, kind: :moved_away, name: concat(["a.yml"]) }, now - 1s)
  activity.hear(unix.Change { id: 0, kind: :moved_here, name: concat(["b.yml"]) }, now - 1s)

  is_lost = each(false, true)
  if is_lost {
    activity.hear(unix.Change { id: -1, kind: :events_lost }, now)
  }

  found: List<Str> = if each(false, true) { ["z.yml"] } else { [] }
  cutoff = Cutoff { settled_at: now - 100ms, recent_at: now - 400ms }
  view = hold_back(View { look: look_with(["a.yml"]) }, look_with(found), activity, cutoff)
  expect view.look.snapshot == look_with(if is_lost { ["a.yml"] } else { found }).snapshot
}

test "a subfolder that keeps moving is still changing, unless it was entered or has been removed" {
  now = Clock.monotonic()
  var activity = Activity()
  events: List<(unix.ChangeKind, Str)> = [
    (:moved_away, "x0"),
    (:moved_here, "x1"),
    (:moved_away, "x1"),
    (:moved_here, "x2"),
  ]
  for (kind, name) in events {
    activity.hear(unix.Change { id: 0, kind, is_folder: true, name: concat([name]) }, now)
  }

  (was_entered, is_removed) = (each(false, true), each(false, true))
  if is_removed {
    activity.hear(unix.Change { id: 0, kind: :removed, is_folder: true, name: concat(["x2"]) }, now)
  }

  fresh = Look { entered: if was_entered { ["x1"] } else { [] } }
  cutoff = Cutoff { settled_at: now - 100ms, recent_at: now - 400ms }
  view = hold_back(View {}, fresh, activity, cutoff)
  expect Survey(view, "ci", fresh, activity, cutoff).trouble().join("")
    == if was_entered or is_removed { "" } else { "x2: still changing" }
}
