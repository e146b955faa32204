// The members' own limits, and the CSV file that they're read from.
import csv
import printf
import ./headings { Headings }
import ./units { Slope, parse_length, parse_percent }

// `out` goes from the first waypoint to the last.
pub type Direction = out | back

pub data Hiker {
  name: Text,
  // This is the same uphill and down.
  max_grade: Slope,
  max_tilt: Slope,
  // The farthest that they can go between level rests, in millimeters.
  max_haul: Size,
  direction: Direction = :out,
}

pub type HikerError { pub message: Text }

data Row is csv.Csv { name: Text, steepness: Text, tilt: Text, rest_every: Text, direction: Text? }

const required_columns: List<Text> = ["name", "steepness", "tilt", "rest_every"]

pub fn Direction.opposite(self) -> Direction {
  if self is :out { :back } else { :out }
}

// Returns at least one hiker.
pub fn parse(text: Str) -> List<Hiker> {
  options = csv.RecordOptions { allow_missing: ["direction"], trim_cells: true }
  rows = csv.decode_with<Row>(
    text,
    csv.Options {},
    skip_empty_rows: true,
    records: options,
  ) catch e {
    fail HikerError { message: "{e}" }
  }

  if rows.is_empty() { fail HikerError { message: "it lists no hikers" } }

  // Any other column could be the directions, under a heading that's spelled differently.
  headings = Headings.read(text) catch e { fail HikerError { message: "{e}" } }
  if not headings.has("direction") and headings.other_than(required_columns) is some(other) {
    fail HikerError {
      message: "it has a column \"{other}\", but none named direction. Rename it, or add one",
    }
  }

  rows.map(row => row.to_hiker())
}

fn Row.to_hiker(self) -> Hiker {
  name = printf.replace_control_chars(@name)
  if name.is_empty() { fail HikerError { message: "a hiker has no name" } }
  max_grade = parse_percent(@steepness)
    else fail HikerError { message: "{name}'s steepness has to be a percentage, such as 8.3%" }
  max_tilt = parse_percent(@tilt)
    else fail HikerError { message: "{name}'s tilt has to be a percentage, such as 5%" }
  max_haul = parse_length(@rest_every)
    else fail HikerError { message: "{name}'s rest_every has to be like 60 m or 200 ft" }
  direction = Direction.from_name((@direction else "out").lower_ascii())
    else fail HikerError { message: "{name}'s direction has to be out or back" }
  Hiker { name, max_grade, max_tilt, max_haul, direction }
}
