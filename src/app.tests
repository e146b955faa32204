// The accepted trail and the verdicts, under any keys and clicks. `Rig.send` checks each event.
import extra/tui
import ./rig { Rig }
import ./samples { ana, at, ben, column_row_trail, fenced, ground }

// A small hill, with closed land on one side and a gap in the data on the other.
fn knoll() -> Terrain {
  fenced(
    ground(12, 12, (column, row) => if column == 11 { none } else { 150 * max(6 - row, 0) }),
    (column, _) => column > 0,
  )
}

test "whatever is pressed, the screen's verdicts are current and undo gets the first trail back" (
  choices: List<u8>,
  size: (u8, u8),
) {
  stops = [(2, 10), (6, 1), (9, 9)]
  land = knoll()
  var rig = Rig.new(land, column_row_trail(stops), [ana, ben])
  rig.session.resize((size.0 % 50, size.1 % 20))
  steps = choices.first_items(25)
  for choice in steps {
    events = rig.session.active_events().filter(event => event is not :key(:char('q'), _))
    rig.send(events[choice % events.size])
    rig.wait()
    expect rig.app.assessment == assess(land, rig.app.trail, rig.app.hikers)
    if rig.app.mode is :browsing { expect rig.app.trail == rig.app.history.current }
  }

  rig.app.discard()
  for _ in steps { rig.app.undo() }
  expect rig.app.trail == column_row_trail(stops)
}

type Draft = drag | search | suggestion | pads

fn in_the_middle_of(draft: Draft) -> Rig {
  // The pad gives undo something to take back.
  var rig = Rig.new(knoll(), column_row_trail([(2, 10), (6, 1), (9, 9)]), [ana, ben])
  rig.press("r")
  match draft {
    :drag => expect rig.press(" L").contains("Space drop")
    :search => expect rig.press("z").contains("Searching")
    :suggestion => expect rig.search("z").contains("Suggested")
    :pads => expect rig.press("f").contains("Suggested: 1 pad.")
  }

  rig
}

// Every key but q, whether or not the screen is listening for it.
fn all_keys() -> List<tui.Event> {
  named: List<tui.Key> = [:enter, :escape, :tab, :delete, :left, :right, :up, :down]
  typed = List.filled_by(95, index => tui.Key.char(Char(u8(32 + index))))
  (named + typed).filter(key => key is not :char('q')).map(key => tui.Event.key(key, :plain))
}

const mouse_actions: List<tui.MouseAction> = [
  :press(:left),
  :drag(:left),
  :release(:left),
  :scroll_up,
]

test "no key or click changes the accepted trail during a draft, unless it accepts that" {
  draft = each(Draft.all)
  for event in all_keys() {
    var rig = in_the_middle_of(draft)
    rig.send(event)
    rig.wait()
  }

  for act in mouse_actions {
    var rig = in_the_middle_of(draft)
    rig.mouse(act, at(6, 1))
    rig.wait()
  }
}

type Input = key(u8) | mouse(act: u8, column: u8, row: u8) | wait

test "no run of keys, clicks and waits changes the accepted trail during a draft, unless it accepts" (
  draft: Draft,
  inputs: List<Input>,
) {
  var rig = in_the_middle_of(draft)
  for input in inputs.first_items(25) {
    match input {
      :key(choice) => {
        events = rig.session.active_events().filter(event => event is not :key(:char('q'), _))
        rig.send(events[choice % events.size])
      }
      :mouse(act, column, row) =>
        rig.mouse(mouse_actions[act % mouse_actions.size], at(column % 12, row % 12))
      :wait => rig.wait()
    }
  }
}
