fn barred_where(length: Int, is_barred: fn(Int) -> Bool) -> Barred {
  var barred = Barred {}
  for place in 0..=length {
    if is_barred(place) { barred.add(place, place) }
  }

  barred
}

fn pads_within(length: Int, range: Size, is_barred: fn(Int) -> Bool) -> List<Int> {
  pads_for(Span { start: 0, end: length }, barred_where(length, is_barred), range)
}

test "on open ground the fewest pads are spaced evenly" {
  expect pads_within(60, 60, _ => false) == [] and pads_within(61, 60, _ => false) == [30]
  expect pads_within(180, 60, _ => false) == [60, 120]
  expect pads_within(200, 60, _ => false) == [50, 100, 150]
}

test "a barred run gets a pad at each end only if it's too long to cross" {
  expect pads_within(100, 60, place => 20 < place < 81) == [20, 81]
  expect pads_within(100, 60, place => 20 < place < 80) == [20, 80]
  expect pads_within(100, 60, place => 20 < place < 60) == [60]
  expect pads_within(100, 60, place => place < 70) == [70] and pads_within(100, 60, _ => true) == []
}

test "two long runs share the one place between them" {
  expect pads_within(200, 60, place => place != 100) == [100]
}

// Tries every way to get from the first of these places to the last, and returns the fewest parts
// that it takes, and then the shortest that the longest of them can be.
fn best_by_trial(places: [Int], range: Int) -> (Int, Int) {
  var longest_to = List.filled_by(places.size, index => if index == 0 { 0 } else { range + 1 })
  for parts in 1..places.size {
    longest_to = List.filled_by(places.size, to => {
      ways = List.filled_by(to, from => max(longest_to[from], places[to] - places[from]))
      ways.min() else (range + 1)
    })

    if longest_to[places.size - 1] <= range { return (parts, longest_to[places.size - 1]) }
  }

  panic("there's a way")
}

test "wherever the barred ground is, the pads are as few and as close as any could be" (
  runs: [(u8, u8); 5],
  ends: (u8, u8),
  reach: u8,
) {
  barred =
    barred_where(50, place => runs.any(((first, size)) => 0 <= place - Int(first) % 50 < size % 12))
  haul = Span { start: Int(ends.0) % 10, end: 50 - Int(ends.1) % 10 }
  range = 1 + Int(reach) % 15
  inside = List.filled_by(haul.length() - 1, index => haul.start + 1 + index)
  places = [haul.start] + inside.filter(place => barred.around(place) is none) + [haul.end]
  rests = [haul.start] + pads_for(haul, barred, range) + [haul.end]
  expect rests.all(rest => places.has(rest))
    and rests.is_sorted()
    and Set.of(rests).size == rests.size

  var first = 0
  for last, place in places {
    if places.get(last + 1) is some(next) and next - place <= range { continue }
    between = rests.filter(rest => places[first] <= rest <= place)
    expect between.first() == places[first] and between.last() == place
    if first < last {
      parts = List.filled_by(between.size - 1, index => between[index + 1] - between[index])
      expect (parts.size, parts.max() else 0) == best_by_trial(places[first..last + 1], range)
    }

    first = last + 1
  }
}
