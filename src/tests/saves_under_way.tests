// A save that isn't finished is never reported as lost jobs.
import io
import system
import server/scenarios
import ./helpers/disk { make_folder, on_disk, pause, rename_synced, rename_unsynced, save_synced }
import ./helpers/neighbors { Gap }
import ./helpers/runs { watching }
import ./helpers/samples { workflow }

// This is café.yml in Latin-1.
fn odd_name() -> Text { system.decode_file_name(concat(["caf", [0xe9], ".yml"])) }

type Part = file | subfolder | top
type Rest = Int where 20 <= it <= 120

test "an editor that moves the old file aside makes one save" with scenarios {
  watching(terminal => {
    rename_synced("wf/a.yml", "wf/a.yml~")
    pause(each(50, 90))
    save_synced("wf/a.yml", workflow("os: [mac, linux, bsd]"))
    expect terminal.news() == "a.yml\n  + test: os=bsd"
  })
}

test "a folder that's never still isn't reported in the middle of a save" with scenarios {
  watching(terminal => {
    (gap, rest) = (each(0, 5, 50), each(37, 41, 47))
    for _ in 0..60 {
      rename_synced("wf/a.yml", "wf/a.yml~")
      pause(gap)
      save_synced("wf/a.yml", workflow("os: [mac, linux]"))
      pause(rest)
    }

    expect terminal.news() == ""
  })
}

test "a subfolder that keeps going for a moment isn't reported as deleted" with scenarios {
  watching(terminal => {
    make_folder("wf/x")
    rename_synced("wf/a.yml", "wf/x/a.yml")
    expect terminal.news() == "x/a.yml (renamed from a.yml)"

    for _ in 0..60 {
      rename_synced("wf/x", "aside")
      pause(50)
      rename_synced("aside", "wf/x")
      pause(20)
    }

    expect terminal.news() == ""
  })
}

test "the folder itself isn't reported as gone if it goes twice, each time for a moment"
    with scenarios {
  watching(terminal => {
    for _ in 0..2 {
      rename_synced("wf", "aside")
      pause(30)
      rename_synced("aside", "wf")
      pause(20)
    }

    expect terminal.news() == ""
  })
}

test "a file whose name isn't UTF-8 may keep going for a moment without being reported"
    with scenarios {
  watching(terminal => {
    path: Path = "wf/{odd_name()}"
    rename_synced("wf/a.yml", path)
    expect terminal.news().ends_with(".yml (renamed from a.yml)")

    for _ in 0..60 {
      rename_synced(path, "aside")
      pause(50)
      rename_synced("aside", path)
      pause(40)
    }

    expect terminal.news() == ""
  })
}

// A folder that has gone can't be watched, so each pause is long enough for it to be found again.
test "nothing that's missing for less than 100 ms is reported, whatever it is and however often" (
  part: Part,
  has_odd_names: Bool,
  rhythm: [(Gap, Rest); 3],
) with scenarios {
  watching(terminal => {
    name = if has_odd_names { odd_name() } else { "b.yml" }
    make_folder("wf/{name}")
    rename_synced("wf/a.yml", "wf/{name}/{name}")
    expect terminal.news().ends_with("(renamed from a.yml)")

    path: Path = match part {
      :file => "wf/{name}/{name}"
      :subfolder => "wf/{name}"
      :top => "wf"
    }

    for round in 0..18 {
      (gap, rest) = rhythm[round % 3]
      rename_unsynced(path, "aside")
      pause(gap)
      rename_unsynced("aside", path)
      pause(rest)
    }

    expect terminal.news() == ""
  })
}

test "a save that begins just as the folder is read isn't taken for an empty file" with scenarios {
  watching(terminal => {
    save_synced("wf/other.yml", "")
    pause(each(80..130))
    on_disk(() => {
      file = io.open_to_write("wf/a.yml", durable: false)
      file.resize(0)
      pause(1000)
      file.add(workflow("os: [mac, linux]"))
    })

    expect terminal.news() == "a.yml: still open for writing"
  })
}

test "a slow save isn't reported until it's closed, though each part of it parses" with scenarios {
  watching(terminal => {
    on_disk(() => {
      file = io.open_to_write("wf/a.yml")
      file.resize(0)
      for line in workflow("os: [linux, bsd]").lines() {
        pause(2000)
        file.add("{line}\n")
      }
    })

    expect terminal.news()
      == "a.yml: still open for writing\n\na.yml\n  - test: os=mac\n  + test: os=bsd"
  })
}

test "a file is followed through a rename in the middle of a slow save" with scenarios {
  watching(terminal => {
    on_disk(() => {
      file = io.open_to_write("wf/a.yml")
      file.resize(0)
      pause(2000)
      file.add(workflow("os: [linux]"))
      io.rename("wf/a.yml", "wf/b.yml")
      pause(2000)
    })

    expect terminal.news().split_text("\n\n").list() == [
      "a.yml: still open for writing",
      "b.yml (renamed from a.yml)\nb.yml: still open for writing",
      "b.yml\n  - test: os=mac",
    ]
  })
}

test "a slow save that never pauses is still reported as open, and followed through a rename"
    with scenarios {
  watching(terminal => {
    on_disk(() => {
      file = io.open_to_write("wf/a.yml")
      file.resize(0)
      for count in 0..200 {
        if count == 100 { io.rename("wf/a.yml", "wf/b.yml") }
        file.add("# a comment\n")
        pause(30)
      }

      file.add(workflow("os: [linux]"))
    })

    expect terminal.news().split_text("\n\n").list() == [
      "a.yml: still open for writing",
      "b.yml (renamed from a.yml)\nb.yml: still open for writing",
      "b.yml\n  - test: os=mac",
    ]
  })
}
