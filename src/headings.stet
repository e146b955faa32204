// The headings of a CSV file. `csv.decode` passes over a column that it has no field for, and
// sometimes that would lose what the user wrote.
import csv

pub type Headings {
  all: List<Text>,
  // Those of the columns that have something in them.
  filled: List<Text>,
}

pub fn Headings.read(text: Str) -> Headings {
  var reader = csv.named_reader(text, ',')
  all = reader.names.map(name => copy name.trim())
  var filled = List<Text>()
  while reader.next() {
    for index, cell in reader.row {
      if not cell.is_blank() { filled.push_unique(all[index]) }
    }
  }

  Headings { all, filled }
}

pub fn Headings.has(self, heading: Str) -> Bool { @all.any(each => each == heading) }

// Returns the heading of a column that has something in it, and isn't one of these.
pub fn Headings.other_than(self, known: [Text]) -> Text? {
  @filled.first_where(heading => not known.has(heading))
}
