// The state of the interface, and what the user can do to it. There are no ports here.
import ./contours { Backdrop, Relief }
import ./description { describe, moved_warning }
import ./hiker { Hiker }
import ./history { History }
import ./line { Line }
import ./obstacles { Assessment, assess }
import ./pads { Pad }
import ./plan { plan_pads }
import ./slope { Grade, steepest_grade }
import ./suggestion { is_sound_suggestion, reroute }
import ./terrain { Point, Terrain }
import ./trail { Trail, Waypoint }
import ./trail_csv { LoadedTrail, Moved }
import ./units { Slope, Unit, percent }
import ./viewport { Viewport }
import ./zigzag { Search }

// Few enough that a key is answered promptly during a search.
const nodes_per_step = 20_000

// While a waypoint is dragged or a suggestion is shown, the trail on the screen is a draft that
// Escape throws away. A search and its switchbacks are for the selected stretch.
pub type Mode = browsing | dragging | searching(Search) | suggesting(Line) | suggesting_pads

// A draft is only shown. The others take their step in the history, and show the accepted trail.
type Change = draft(Trail, Mode) | discard | record(Trail) | undo | redo

// Text that covers the map until it's closed.
pub type Page = help | description(List<Text>)

pub type Notice = said(Text) | pads_removed(Size) | no_pads_to_add

pub type App {
  pub readonly land: Terrain,
  pub readonly relief: Relief,
  pub readonly unit: Unit,
  pub viewport: Viewport,
  pub readonly backdrop: Backdrop? = none,
  pub readonly cursor: Point,
  pub readonly hikers: List<Hiker>,
  // The hiker for whom the line and the profile are colored.
  pub readonly chosen_hiker: Size = 0,
  // The trail on the screen, and its verdicts.
  pub readonly trail: Trail,
  pub readonly assessment: Assessment,
  pub readonly history: History,
  // What reading the file did to the first trail in that history.
  moved: Moved?,
  pub readonly mode: Mode = :browsing,
  // A waypoint, or 0 if there are none.
  pub readonly selected: Size = 0,
  // The steepest that suggested switchbacks may be.
  pub readonly grade: Grade,
  // A message that's shown until the next key or drag.
  pub readonly notice: Notice? = none,
  pub page: Page? = none,
  pub prints_on_exit: Bool = false,
  // Why the trail couldn't be saved, for as long as that's so.
  pub save_error: Text? = none,
}
  // The verdicts are never stale.
  claim identical(@assessment, assess(@land, @trail, @hikers))
  // Nor is a message, which may be about the trail. A change leaves none but its own count of the
  // pads that it removed.
  claim every method {
    @trail == old @trail
      or @notice is none
      or @notice is some(:pads_removed(count))
        and count == (old @trail).count_pads_along() - @trail.count_pads_along()
  }
  claim @selected <= @trail.stretch_count()
  claim @mode.allows(@trail, @history.current, @land, @selected, @grade)
  // During a drag, a search or a suggestion, only `keep` changes the accepted trail.
  claim every method except [keep] {
    (old @mode is :browsing and @mode is :browsing) or @history == old @history
  }

// Whether `shown` may be on the screen in this mode.
spec fn Mode.allows(
  self,
  shown: Trail,
  accepted: Trail,
  land: Terrain,
  selected: Size,
  grade: Grade,
) -> Bool {
  match self {
    :browsing => shown == accepted
    :dragging => shown.waypoints.size == accepted.waypoints.size
      and every i in 0..shown.waypoints.size {
        i == selected
          or shown.waypoints[i] == accepted.waypoints[i]
          or i == selected - 1
            and shown.waypoints[i] == Waypoint { ..accepted.waypoints[i], pads_along: [] }
      }
    :searching(search) => shown == accepted
      and selected < shown.stretch_count()
      and shown.line(selected) == search.ends
      and search.grade == grade
    :suggesting(_) => is_sound_suggestion(land, accepted, shown, selected, grade)
    :suggesting_pads => shown.only_adds_pads_to(accepted)
  }
}

pub fn App.new(
  take land: Terrain,
  take hikers: List<Hiker>,
  take loaded: LoadedTrail,
  unit: Unit,
) -> App {
  require not hikers.is_empty()

  LoadedTrail { trail, moved } = take loaded
  middle = Point { column: land.columns() / 2, row: land.rows() / 2 }
  cursor = trail.waypoints.first()?.point else middle
  (relief, viewport) = (Relief.new(land), Viewport.new(land))
  assessment = assess(land, trail, hikers)
  history = History.new(trail)
  grade = min(strictest(hikers, hiker => hiker.max_grade), steepest_grade)
  notice = moved.map(moves => Notice.said(moved_warning(moves, unit)))
  App {
    land,
    relief,
    unit,
    viewport,
    cursor,
    hikers,
    trail,
    assessment,
    history,
    moved,
    grade,
    notice,
  }
}

fn strictest(hikers: [Hiker], limit: fn(Hiker) -> Slope) -> Slope {
  hikers.map(limit).min() else panic("there's always a hiker")
}

// This is the only place where the trail on the screen changes, so that its verdicts, the message
// and the selection always change with it.
fn App.change_trail(edit self, take change: Change) {
  require change is :draft(_, _) | :discard or @mode is :browsing
  proved require if change is :draft(trail, mode) {
    mode.allows(trail, @history.current, @land, @selected, @grade)
  }

  match change {
    :record(trail) => @history.record(trail)
    :undo => @history.undo()
    :redo => @history.redo()
    :draft(_, _) | :discard => {}
  }

  (@trail, @mode) = match take change {
    :draft(trail, mode) => (trail, mode)
    :discard | :record(_) | :undo | :redo => (@history.current, Mode.browsing)
  }

  @assessment = assess(@land, @trail, @hikers)
  @notice = none
  @selected = min(@selected, @trail.stretch_count())
}

pub fn App.clear_notice(edit self) { @notice = none }

// Accepts the trail that's on the screen.
pub fn App.keep(edit self) {
  claim @trail == old @trail and @history.current == @trail

  had = @history.current.count_pads_along()
  @history.record(@trail)
  @mode = :browsing
  @report_lost_pads(had)
}

fn App.report_lost_pads(edit self, had: Int) {
  lost = had - @trail.count_pads_along()
  if lost > 0 { @notice = :pads_removed(lost) }
}

// Goes back to the trail that was last accepted.
pub fn App.discard(edit self) {
  claim @trail == old @history.current and @history == old @history

  @change_trail(:discard)
  @select(@selected)
}

fn App.edit_trail(edit self, change: fn(edit Trail)) {
  had = @trail.count_pads_along()
  var changed = copy @trail
  change(edit changed)
  @change_trail(:record(changed))
  @report_lost_pads(had)
}

pub fn App.undo(edit self) {
  @change_trail(:undo)
  @select(@selected)
}

pub fn App.redo(edit self) {
  @change_trail(:redo)
  @select(@selected)
}

// Call this before drawing a map of this size.
pub fn App.fit_map(edit self, columns: Size, rows: Size) {
  @viewport.resize(columns, rows, @cursor.spot())
  if @backdrop?.viewport != @viewport { @backdrop = Backdrop.new(@land, @relief, @viewport, @unit) }
}

pub fn App.description(self) -> List<Text> {
  describe(@land, @trail, @hikers, @unit, if @history.has_edits() { none } else { @moved })
}

pub fn App.hiker(self) -> read Hiker { @hikers[@chosen_hiker] }

// Returns the range of hikers to list, if there's room for this many. It includes the chosen one.
pub fn App.hikers_in_view(self, room: Size) -> (Size, Size) {
  page = max(room, 1)
  first = max(@chosen_hiker + 1 - page, 0)
  (first, min(first + page, @hikers.size))
}

pub fn App.choose_hiker(edit self, index: Size) {
  if index < @hikers.size { @chosen_hiker = index }
}

pub fn App.turn_hiker_around(edit self) {
  @hikers[@chosen_hiker].direction = @hiker().direction.opposite()
  @assessment = assess(@land, @trail, @hikers)
}

// The cursor stops at the edge of the grid.
pub fn App.move_cursor(edit self, east: Int, south: Int) {
  @put_cursor(Point {
    column: (@cursor.column + east).clamp(0, @land.columns() - 1),
    row: (@cursor.row + south).clamp(0, @land.rows() - 1),
  })

  @viewport.follow(@cursor.spot())
}

pub fn App.put_cursor(edit self, point: Point) {
  @cursor = point
  if @mode is :dragging {
    // Starting from the accepted trail brings its pads back if the waypoint comes back.
    var draft = @history.current
    draft.move(@selected, point)
    @change_trail(:draft(draft, :dragging))
  }
}

// Selects a waypoint and moves the cursor to it. The count wraps around at both ends.
pub fn App.select(edit self, index: Int) {
  require @mode is :browsing

  if @trail.waypoints.is_empty() { return }
  @selected = index.floor_mod(@trail.waypoints.size)
  @cursor = @trail.waypoints[@selected].point
  @viewport.follow(@cursor.spot())
}

// The stretch that starts at the selected waypoint, or ends there if that's the last.
pub fn App.selected_stretch(self) -> Size? {
  if @trail.stretch_count() == 0 { none } else { min(@selected, @trail.stretch_count() - 1) }
}

// Of waypoints that are equally near the cursor, this prefers the selected one.
pub fn App.nearest_waypoint(self) -> Size? {
  indexes = List.filled_by(@trail.waypoints.size, index => index)
  indexes.find_min_by(index => {
    point = @trail.waypoints[index].point
    (east, south) = (point.column - @cursor.column, point.row - @cursor.row)
    (east * east + south * south, index != @selected)
  })
}

pub fn App.pick_up(edit self, index: Size) {
  require @mode is :browsing

  @selected = index
  @cursor = @trail.waypoints[index].point
  @mode = :dragging
  @notice = none
}

pub fn App.add_waypoint(edit self) {
  (index, point) = (min(@selected + 1, @trail.waypoints.size), @cursor)
  @edit_trail((edit trail) => trail.insert(index, point))
  @selected = index
}

pub fn App.remove_waypoint(edit self) {
  if @trail.waypoints.is_empty() { return }
  index = @selected
  @edit_trail((edit trail) => trail.remove(index))
  @select(max(index - 1, 0))
}

pub fn App.toggle_rest_pad(edit self) {
  if @trail.waypoints.is_empty() { return }
  index = @selected
  @edit_trail((edit trail) => {
    trail.waypoints[index].has_rest_pad = not trail.waypoints[index].has_rest_pad
  })
}

// Adds a pad at the selected stretch's nearest point to the cursor. If there's one there or under
// the cursor, it removes that instead.
pub fn App.toggle_pad_along(edit self) {
  stretch = @selected_stretch() else return
  site = @assessment.survey.site_on(stretch, @cursor.spot())
  distance = @assessment.survey.distance_to(site.waypoint) + site.offset
  there: Pad? = @assessment.survey.pads.first_where(pad => pad.distance == distance)
  unwanted = (there else @pad_under_cursor())?.site
  @edit_trail((edit trail) => {
    if unwanted is some(taken) { trail.remove_pad(taken) } else { trail.add_pad(site) }
  })
}

// Of the pads that the map draws in the cursor's character, this is the nearest.
fn App.pad_under_cursor(self) -> Pad? {
  character = @viewport.character_at(@cursor.spot())
  drawn = @assessment.survey.pads.filter(pad => @viewport.character_at(pad.spot) == character)
  drawn.min_by(pad => pad.spot.distance_to(@cursor.spot()))
}

pub fn App.toggle_bench(edit self) {
  stretch = @selected_stretch() else return
  @edit_trail((edit trail) => {
    trail.waypoints[stretch].is_benched = not trail.waypoints[stretch].is_benched
  })
}

pub fn App.suggest_pads(edit self) {
  require @mode is :browsing

  planned = plan_pads(@land, @trail, @hikers)
  if planned == @trail {
    @notice = :no_pads_to_add
  } else {
    @change_trail(:draft(planned, :suggesting_pads))
  }
}

pub fn App.adjust_grade(edit self, change: Int) {
  require @mode is :browsing

  @grade = (@grade + change).clamp(0, steepest_grade)
}

// Searches for switchbacks on the next stretch that's steeper than the chosen grade.
pub fn App.suggest_for_next_steep(edit self) {
  first = @selected_stretch() else return @start_search()
  count = @trail.stretch_count()
  for offset in 0..count {
    index = (first + offset) % count
    if @assessment.survey.stretches[index].worst_slopes() is some(worst) and worst.grade > @grade {
      @select(index)
      return @start_search()
    }
  }

  @notice = :said("No stretch is steeper than {percent(@grade)}.")
}

pub fn App.start_search(edit self) {
  require @mode is :browsing

  if @selected_stretch() is some(stretch) and @trail.line(stretch) is some(ends) {
    @select(stretch)
    @mode = :searching(Search.new(@land, ends, @grade, @trail.points_beside(stretch)))
  } else {
    @notice = :said("A zigzag needs two different waypoints to join.")
  }
}

pub fn App.continue_search(edit self) {
  :searching(search) = edit @mode else return
  ends = search.ends
  match search.advance(@land, nodes_per_step) {
    :searching => {}
    :no_route => @end_search(
      "Found no way within {percent(@grade)} on permitted land. Move a waypoint, or press ]."
    )
    :found([_, _]) =>
      @end_search("This stretch is already within {percent(@grade)}, on permitted land.")
    :found(route) => {
      max_tilt = strictest(@hikers, hiker => hiker.max_tilt)
      suggested = reroute(@land, @trail, @selected, route, @grade, max_tilt)
      @change_trail(:draft(suggested, :suggesting(ends)))
    }
  }
}

fn App.end_search(edit self, outcome: Str) {
  require @mode is :searching(_)

  @mode = :browsing
  @notice = :said(outcome)
}
