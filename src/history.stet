// The trail as the user last accepted it, and the versions to undo and redo.
import ./trail { Trail }

pub type History { pub readonly current: Trail, past: List<Trail> = [], future: List<Trail> = [] }

pub fn History.new(take first: Trail) -> History { History { current: first } }

// Every version, from the oldest to the last that can be redone.
pub spec fn History.versions(self) -> [Trail] { @past + [@current] + @future.reversed() }

// This stays true even if every edit is undone.
pub fn History.has_edits(self) -> Bool { not (@past.is_empty() and @future.is_empty()) }

pub fn History.record(edit self, trail: Trail) {
  claim @current == trail
  claim if trail == old @current {
    self == old self
  } else {
    @past == old @past + [old @current] and @future.size == 0
  }

  if trail == @current { return }
  @past.push(replace(edit @current, trail))
  @future.clear()
}

pub fn History.undo(edit self) {
  claim @versions() == (old self).versions() and @past.size == max((old @past).size - 1, 0)

  if @past.pop() is some(earlier) { @future.push(replace(edit @current, earlier)) }
}

pub fn History.redo(edit self) {
  claim @versions() == (old self).versions() and @future.size == max((old @future).size - 1, 0)

  if @future.pop() is some(later) { @past.push(replace(edit @current, later)) }
}
