// Where pads go between two rests, given the ground that's barred to them. It's all in millimeters
// along the trail.
import ./survey { Span }

// The places inside each run are barred, and its two ends aren't.
pub type Barred { pub readonly runs: List<Span> = [] }
  claim every i, run in @runs {
    run.start < run.end and every earlier in 0..i { @runs[earlier].end <= run.start }
  }

pub fn Barred.new() -> Barred { Barred {} }

// Bars the places from `first` to `last`, which come after all those that are barred so far.
pub fn Barred.add(edit self, first: Int, last: Int) {
  require first <= last and (@runs.is_empty() or @runs[@runs.size - 1].end <= first)

  if @runs.last()?.end == first {
    @runs[@runs.size - 1].end = last + 1
  } else {
    @runs.push(Span { start: first - 1, end: last + 1 })
  }
}

pub spec fn Barred.has(self, place: Int) -> Bool {
  any run in @runs { run.start < place < run.end }
}

// Returns the run that this place is inside, if it's barred.
pub fn Barred.around(self, place: Int) -> Span? {
  claim if result is some(run) {
    @runs.has(run) and run.start < place < run.end
  } else {
    not @has(place)
  }

  run = try @runs.get(@runs.partition_point(each => each.end <= place))
  if run.start < place { run } else { none }
}

// Whether this part of the trail is within the range, or has one of the pads in it.
spec fn is_served(part: Span, pads: [Int], range: Int) -> Bool {
  part.end - part.start <= range or any pad in pads { part.start < pad < part.end }
}

// Returns the pads that a gap between two rests needs.
pub fn pads_for(gap: Span, barred: Barred, range: Size) -> List<Int> {
  claim every pad in result { not barred.has(pad) }

  // A hiker goes beyond the range only where all of the ground is barred.
  claim every part: Span {
    if gap.covers(part) {
      is_served(part, result, range) or any run in barred.runs { run.covers(part) }
    }
  }

  var pads = List<Int>(), rested = gap.start
  for run in barred.runs[barred.runs.partition_point(each => each.end <= gap.start)..] {
    invariant gap.start <= rested and every pad in pads { not barred.has(pad) }
    invariant rested == gap.start or rested == gap.end or pads.has(rested)
    invariant every part: Span {
      if gap.start <= part.start and part.end <= rested {
        is_served(part, pads, range) or any other in barred.runs { other.covers(part) }
      }
    }

    crossing = run.overlap(gap) else break
    if crossing.length() <= range { continue }
    pads.append(space_out(Span { start: rested, end: crossing.start }, barred, range))
    if crossing.start > rested { pads.push(crossing.start) }
    if crossing.end < gap.end { pads.push(crossing.end) }
    rested = crossing.end
  }

  pads + space_out(Span { start: rested, end: gap.end }, barred, range)
}

// Returns the fewest pads that bring the gap within the range, with its longest part as short as it
// can be. Within that, each is as near as it can be to an even spacing.
fn space_out(gap: Span, barred: Barred, range: Size) -> List<Int> {
  claim every pad in result { not barred.has(pad) }
  claim every part: Span {
    if gap.covers(part) { is_served(part, result, range) }
  }

  count = earliest_pads(gap, barred, range)?.size else panic("each barred run can be crossed")
  if count == 0 { return [] }
  longest = range.partition_point(tried => {
    not (earliest_pads(gap, barred, tried) is some(needed) and needed.size <= count)
  })

  earliest = earliest_pads(gap, barred, longest) else panic("that was found to be enough")
  var pads = List<Int>(), rested = gap.start
  for index, bound in earliest {
    invariant rested >= if index == 0 { gap.start } else { earliest[index - 1] }
    invariant every part: Span {
      if gap.start <= part.start < rested { is_served(part, pads, range) }
    }

    even = gap.start + Int(i128(gap.length()) * (index + 1) / (count + 1))
    wanted = min(even, rested + longest)
    rested = max(barred.around(wanted)?.start else wanted, bound)
    pads.push(rested)
  }

  pads
}

// Returns the fewest pads that leave no part of the gap longer than this, each as early as it can
// be. It's none if a barred run is too long for that.
fn earliest_pads(gap: Span, barred: Barred, longest: Int) -> List<Int>? {
  claim if result is some(pads) {
    gap.end - (pads.last() else gap.start) <= longest and every i in 0..pads.size {
      not barred.has(pads[i])
        and pads[i] - (if i == 0 { gap.start } else { pads[i - 1] }) <= longest
    }
  }

  var pads = List<Int>(), reached = gap.end
  while reached - gap.start > longest {
    invariant reached == (pads.last() else gap.end) and every i in 0..pads.size {
      not barred.has(pads[i]) and (if i == 0 { gap.end } else { pads[i - 1] }) - pads[i] <= longest
    }

    pad = barred.around(reached - longest)?.end else (reached - longest)
    if pad >= reached { return none }
    pads.push(pad)
    reached = pad
  }

  pads.reversed()
}
