import system { FakeDisk }
import ./samples { ground, through }

with Fs, Disk = FakeDisk.new()

test "after a save that failed, the next one that succeeds leaves its own trail in the file" {
  land = ground(4, 4, (_, _) => 0)
  (first, second) = (through([(0, 0), (3, 3)]), through([(0, 0), (1, 2), (3, 3)]))
  Fs.files["trail.csv"] = copy first.to_csv(land).bytes
  var file = TrailFile.open("trail.csv", land).0
  simulate(() => file.save(second, land) catch _ {})

  // The user undoes the change.
  file.save(first, land)
  expect file.holds(first) and Fs.files["trail.csv"] == first.to_csv(land)
}
