import system { FakeDisk }
import ./samples { column_row_trail, ground }

with Fs, Disk = FakeDisk.new()

test "after a save that failed, the next one that succeeds leaves its own trail in the file" {
  land = ground(4, 4, (_, _) => 0)
  (first, second) = (column_row_trail([(0, 0), (3, 3)]), column_row_trail([(0, 0), (1, 2), (3, 3)]))
  Fs.files["trail.csv"] = copy trail_csv.format(first, land).bytes
  var file = TrailFile.open("trail.csv", land)
  simulate(() => file.save(second, land) catch _ {})

  // The user undoes the change.
  file.save(first, land)
  expect file.holds(first) and Fs.files["trail.csv"] == trail_csv.format(first, land)
}

type Action = open | save(u8) | delete

test "a save goes through unless it would replace something that this copy hasn't seen" (
  actions: List<(Bool, Action)>,
) {
  land = ground(4, 4, (_, _) => 0)
  var copies = List.filled_by(2, _ => TrailFile.open("trail.csv", land))
  var seen: List<List<u8>?> = [none, none]
  for (is_second, action) in actions {
    who = if is_second { 1 } else { 0 }
    before: List<u8>? = copy Fs.files.get("trail.csv")
    match action {
      :open => (copies[who], seen[who]) = (TrailFile.open("trail.csv", land), before)
      :delete => _ = Fs.files.swap_remove("trail.csv")
      :save(choice) => {
        trail = column_row_trail([(0, 0), (choice % 4, 3)])
        if copies[who].holds(trail) { continue }
        if before is none or before == seen[who] or before == trail_csv.format(trail, land) {
          copies[who].save(trail, land)
          expect Fs.files["trail.csv"] == trail_csv.format(trail, land)
          seen[who] = Fs.files["trail.csv"]
        } else {
          expect copies[who].save(trail, land) fails io.Error { reason: :changed, .. }
          expect Fs.files.get("trail.csv") == before and not copies[who].holds(trail)
        }
      }
    }
  }
}
