// The trail as the user last accepted it, and the versions to undo and redo.
import ./trail { Trail }

pub type History { pub readonly current: Trail, past: List<Trail> = [], future: List<Trail> = [] }

pub fn History.new(take first: Trail) -> History { History { current: first } }

pub fn History.record(edit self, trail: Trail) {
  if trail == @current { return }
  @past.push(replace(edit @current, trail))
  @future.clear()
}

pub fn History.undo(edit self) {
  if @past.pop() is some(earlier) { @future.push(replace(edit @current, earlier)) }
}

pub fn History.redo(edit self) {
  if @future.pop() is some(later) { @past.push(replace(edit @current, later)) }
}
