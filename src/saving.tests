// These tests run the real main on a simulated machine, where it can be killed at any moment.
import tasks
import server/scenarios { becomes_true, read_file, start_command, write_file }
import ./main

const before = "easting,northing,rest_pad,benched\n0,1,false,false\n2,1,false,false\n"
const after = before.replace("\n0,1,false", "\n0,1,true")

fn write_inputs() {
  write_file("hill.asc", "ncols 3 nrows 3 xllcenter 0 yllcenter 0 cellsize 1{" 0".repeat(9)}")
  write_file("hikers.csv", "name,steepness,tilt,rest_every\nAna,8,3,60 m\n")
  write_file("trail.csv", before)
}

fn start_sketch() -> scenarios.HostProcess {
  program = start_command("hill.asc hikers.csv trail.csv", has_terminal: true)
  expect becomes_true(1s, () => program.terminal_output().contains("Ana"))
  program
}

test "a kill leaves a whole trail, and loses no change that's a second old" with scenarios {
  delay = each(0ms, 249ms, 250ms, 251ms, 255ms, 270ms, 1s)
  scenarios.run(main.main, autostart: false, () => {
    write_inputs()
    program = start_sketch()
    program.type_text("r")
    _ = tasks.sleep(delay)
    program.signal(:kill)
    _ = program.wait_for_exit(1s)
    expect read_file("trail.csv") == after or (delay < 1s and read_file("trail.csv") == before)
  })
}

test "a copy that was left open doesn't overwrite what another has saved" with scenarios {
  scenarios.run(main.main, autostart: false, () => {
    write_inputs()
    (first, second) = (start_sketch(), start_sketch())
    first.type_text("r")
    expect becomes_true(1s, () => read_file("trail.csv") == after)
    second.type_text("b")
    _ = tasks.sleep(1s)
    expect read_file("trail.csv") == after and second.terminal_output().contains("NOT SAVED")

    // Its own trail isn't lost either.
    second.type_text("q")
    expect becomes_true(1s, () => second.terminal_output().contains("0,1,false,true"))
    expect read_file("trail.csv") == after
  })
}
