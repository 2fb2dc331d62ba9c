import io
import system { FakeDisk }

with Fs, Disk, FileInfo, FileControl = FakeDisk.new()

fn snapshot_of(top: Path) -> Snapshot { files.look(top, "ci", files.Look {}).snapshot }

// No events come in this test, as when they're late or lost.
test "polling finds a file that comes back for a moment, and one that's saved again" {
  io.make_folders("ci")
  for name in ["aside", "deleted", "saved", "saved-twice"] { io.save("ci/{name}.yml", "first") }
  before = snapshot_of("ci")

  for name in ["aside", "deleted"] { io.remove("ci/{name}.yml") }
  for name in ["saved", "saved-twice"] { io.save("ci/{name}.yml", "second") }
  after = snapshot_of("ci")

  delay = each(5ms, 50ms, 90ms)
  (missed, _) = tasks.all(
    () => poll("ci", before, after, has_lost_events: true),
    () => {
      _ = tasks.sleep(delay)
      for name in ["aside", "saved-twice"] { io.save("ci/{name}.yml", "third") }
      _ = tasks.sleep(2ms)
      io.remove("ci/aside.yml")
    },
  )

  expect missed.keys().sorted() == ["aside.yml", "saved-twice.yml"]
}
