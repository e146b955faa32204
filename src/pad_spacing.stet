// Where pads go in a haul, which is the trail between two rests, given the ground that's barred to
// them. It's all in millimeters along the trail.
import ./survey { Span }

// The places inside each run are barred, and its two ends aren't.
pub type Barred { pub readonly runs: List<Span> = [] }
  claim every i, run in @runs {
    run.start < run.end and every earlier in 0..i { @runs[earlier].end <= run.start }
  }

pub fn Barred.new() -> Barred { Barred {} }

// Bars the places from `first` to `last`, which come after all those that are barred so far.
pub fn Barred.add(edit self, first: Int, last: Int) {
  require first <= last and (@runs.is_empty() or @runs[@runs.size - 1].end <= first)

  if @runs.last()?.end == first {
    @runs[@runs.size - 1].end = last + 1
  } else {
    @runs.push(Span { start: first - 1, end: last + 1 })
  }
}

pub spec fn Barred.has(self, place: Int) -> Bool {
  any run in @runs { run.start < place < run.end }
}

// Returns the run that this place is inside, if it's barred.
pub fn Barred.around(self, place: Int) -> Span? {
  claim if result is some(run) {
    @runs.has(run) and run.start < place < run.end
  } else {
    not @has(place)
  }

  run = try @runs.get(@runs.partition_point(each => each.end <= place))
  if run.start < place { run } else { none }
}

// Whether this part of the trail is within the range, or has one of the pads in it.
spec fn is_served(part: Span, pads: [Int], range: Int) -> Bool {
  part.end - part.start <= range or any pad in pads { part.start < pad < part.end }
}

// Returns the pads that a haul needs.
pub fn pads_for(haul: Span, barred: Barred, range: Size) -> List<Int> {
  claim every pad in result { not barred.has(pad) }

  // A hiker goes beyond the range only where all of the ground is barred.
  claim every part: Span {
    if haul.covers(part) {
      is_served(part, result, range) or any run in barred.runs { run.covers(part) }
    }
  }

  var pads = List<Int>(), rested = haul.start
  for run in barred.runs[barred.runs.partition_point(each => each.end <= haul.start)..] {
    invariant haul.start <= rested and every pad in pads { not barred.has(pad) }
    invariant rested == haul.start or rested == haul.end or pads.has(rested)
    invariant every part: Span {
      if haul.start <= part.start and part.end <= rested {
        is_served(part, pads, range) or any other in barred.runs { other.covers(part) }
      }
    }

    barred_part = run.overlap(haul) else break
    if barred_part.length() <= range { continue }
    pads.append(space_out(Span { start: rested, end: barred_part.start }, barred, range))
    if barred_part.start > rested { pads.push(barred_part.start) }
    if barred_part.end < haul.end { pads.push(barred_part.end) }
    rested = barred_part.end
  }

  pads + space_out(Span { start: rested, end: haul.end }, barred, range)
}

// Returns the fewest pads that bring the haul within the range, with its longest part as short as
// it can be. Within that, each is as near as it can be to an even spacing.
fn space_out(haul: Span, barred: Barred, range: Size) -> List<Int> {
  claim every pad in result { not barred.has(pad) }
  claim every part: Span {
    if haul.covers(part) { is_served(part, result, range) }
  }

  count = earliest_pads(haul, barred, range)?.size else panic("each barred run can be crossed")
  if count == 0 { return [] }
  longest = range.partition_point(tried => {
    not (earliest_pads(haul, barred, tried) is some(needed) and needed.size <= count)
  })

  earliest = earliest_pads(haul, barred, longest) else panic("that was found to be enough")
  var pads = List<Int>(), rested = haul.start
  for index, bound in earliest {
    invariant rested >= if index == 0 { haul.start } else { earliest[index - 1] }
    invariant every part: Span {
      if haul.start <= part.start < rested { is_served(part, pads, range) }
    }

    even = haul.start + Int(i128(haul.length()) * (index + 1) / (count + 1))
    wanted = min(even, rested + longest)
    rested = max(barred.around(wanted)?.start else wanted, bound)
    pads.push(rested)
  }

  pads
}

// Returns the fewest pads that leave no part of the haul longer than this, each as early as it can
// be. It's none if a barred run is too long for that.
fn earliest_pads(haul: Span, barred: Barred, longest: Int) -> List<Int>? {
  claim if result is some(pads) {
    haul.end - (pads.last() else haul.start) <= longest and every i in 0..pads.size {
      not barred.has(pads[i])
        and pads[i] - (if i == 0 { haul.start } else { pads[i - 1] }) <= longest
    }
  }

  var pads = List<Int>(), reached = haul.end
  while reached - haul.start > longest {
    invariant reached == (pads.last() else haul.end) and every i in 0..pads.size {
      not barred.has(pads[i]) and (if i == 0 { haul.end } else { pads[i - 1] }) - pads[i] <= longest
    }

    pad = barred.around(reached - longest)?.end else (reached - longest)
    if pad >= reached { return none }
    pads.push(pad)
    reached = pad
  }

  pads.reversed()
}
