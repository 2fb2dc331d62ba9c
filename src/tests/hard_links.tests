// Files that have several names, and the times that give away a save through one.
import file_details
import io
import system
import server/scenarios
import ./helpers/disk {
  link, make_folder, on_disk, pause, rename_unsynced, save_in_place, write_in_place,
}
import ./helpers/neighbors { Beat, Delay, Gap, Neighbor, while_repeating }
import ./helpers/runs { Terminal, watching }
import ./helpers/samples { workflow }

// How a.yml may be saved through another name, x/b.yml.
type Route =
  | directly
  | with_old_times  // as `cp -p` does
  | moving_the_link
  | moving_its_folder
  | behind_a_lock

fn Route.write(self, terminal: Terminal, path: Path, text: Str) {
  if self is :behind_a_lock { return terminal.as_root(() => write_in_place(path, text)) }

  save_in_place(path, text)
  long_ago = system.FileTime.from_seconds(0)
  if self is :with_old_times {
    on_disk(() => file_details.set_times(path, long_ago, long_ago))
  }
}

type Stall = Int where 20 <= it <= 80

// The file is empty for `gap` milliseconds.
fn Route.save(self, terminal: Terminal, text: Str, gap: Int) {
  name: Path = "wf/x/b.yml"
  @write(terminal, name, "")
  if self is :moving_the_link { rename_unsynced(name, "wf/x/b.yml~") }
  if self is :moving_its_folder { rename_unsynced("wf/x", "wf/y") }

  pause(gap)
  if self is :moving_the_link { rename_unsynced("wf/x/b.yml~", name) }
  if self is :moving_its_folder { rename_unsynced("wf/y", "wf/x") }
  @write(terminal, name, text)
}

test "a save that's under way loses no jobs of a hard link to the file" with scenarios {
  watching(terminal => {
    link("wf/a.yml", "wf/b.yml")
    expect terminal.news() == "b.yml (new)\n  + test: os=linux\n  + test: os=mac"

    rest = each(30, 33, 37)  // So that some looks fall while it's empty.
    for _ in 0..80 {
      save_in_place("wf/a.yml", "")
      pause(30)
      save_in_place("wf/a.yml", workflow("os: [linux, mac]"))
      pause(rest)
    }

    expect terminal.news() == ""
    save_in_place("wf/a.yml", workflow("os: [linux]"))
    expect terminal.news() == "a.yml\n  - test: os=mac\nb.yml\n  - test: os=mac"
  })
}

test "no save that's under way loses a job, whichever of a file's names it's made through" (
  rhythm: [(Stall, Gap); 3],
  is_busy: Bool,
) with scenarios {
  route = each(Route.all)
  watching(terminal => {
    terminal.as_root(() => {
      file_details.make_folder("wf/x", if route is :behind_a_lock { 0 } else { 0o755 })

      // The simulated disk announces every write under the file's first name.
      io.rename("wf/a.yml", "wf/x/b.yml")
      file_details.make_hard_link("wf/x/b.yml", "wf/a.yml")
    })

    _ = terminal.news()
    while_repeating(
      count => if is_busy { Neighbor.makes_a_folder.step(count, 20) } else { pause(50) },
      () => {
        for round in 0..30 {
          (gap, rest) = rhythm[round % 3]
          route.save(terminal, workflow("os: [linux, mac]"), gap)
          pause(rest)
        }

        expect terminal.news() == ""
        route.save(terminal, workflow("os: [linux]"), rhythm[0].0)
        link_report = if route is :behind_a_lock { "" } else { " x/b.yml - test: os=mac" }
        expect terminal.news().words().list().join(" ") == "a.yml - test: os=mac{link_report}"
      },
    )
  })
}

test "a link that keeps being moved or replaced doesn't hold up a save of the file" (
  neighbor: Neighbor,
  beat: Beat,
  delay: Delay,
) with scenarios {
  watching(terminal => {
    make_folder("wf/x0")
    link("wf/a.yml", "wf/x0/gen0.yml")
    _ = terminal.news()

    while_repeating(
      count => neighbor.step(count, beat),
      () => {
        pause(delay)
        save_in_place("wf/a.yml", workflow("os: [linux]"))
        expect terminal.news().starts_with("a.yml\n  - test: os=mac")
      },
    )
  })
}

test "a file whose time is ahead of the clock doesn't wait for it" with scenarios {
  watching(terminal => {
    ahead = system.FileTime.of(Clock.now() + each(150ms, 3s, 24h))
    save_in_place("wf/a.yml", workflow("os: [linux]"))
    on_disk(() => file_details.set_times("wf/a.yml", ahead, ahead))
    expect terminal.news() == "a.yml\n  - test: os=mac"
  })
}
