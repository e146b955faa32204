import ./samples { at }

fn northwest(column: Int, row: Int) -> Facet { Facet { column, row, is_southeast: false } }
fn southeast(column: Int, row: Int) -> Facet { Facet { column, row, is_southeast: true } }

fn sides(from: Point, to: Point) -> List<(Facet, Facet)> {
  Line { from, to }.crossings().map(crossing => (crossing.facet, crossing.other_side))
}

test "a line is cut at each edge" {
  crossings = Line { from: at(0, 0), to: at(2, 1) }.crossings()
  expect crossings.map(crossing => (crossing.start, crossing.end, crossing.facet)) == [
    (0, 2, northwest(0, 0)),
    (2, 3, southeast(0, 0)),
    (3, 4, northwest(1, 0)),
    (4, 6, southeast(1, 0)),
  ]
}

test "a line along an edge has the facets on both sides" {
  expect sides(at(1, 1), at(2, 1)) == [(southeast(1, 0), northwest(1, 1))]
  expect sides(at(1, 1), at(1, 2)) == [(southeast(0, 1), northwest(1, 1))]
  expect sides(at(2, 1), at(1, 2)) == [(northwest(1, 1), southeast(1, 1))]
}

test "a line crosses the same ground both ways" (a: u8, b: u8, c: u8, d: u8) {
  if (a, b) == (c, d) { return }
  expect sides(at(a, b), at(c, d)) == sides(at(c, d), at(a, b)).reversed()
}

test "the longest line doesn't overflow" {
  crossings = Line { from: at(0, 0), to: at(32_767, 32_766) }.crossings()
  expect crossings.last()?.facet == southeast(32_766, 32_765)
}

test "a point of a line touches one facet, two on an edge and six at a corner" {
  line = Line { from: at(0, 0), to: at(2, 1) }
  expect line.facets_at(1) == [northwest(0, 0)]
  expect line.facets_at(2) == [northwest(0, 0), southeast(0, 0)]
  expect line.facets_at(3) == [southeast(0, 0), northwest(1, 0)]
  expect Set.of(line.facets_at(6)) == Set.of(at(2, 1).facets())
}
