// Loads the group's files, and words what's wrong with one.
import file_changes
import io
import ./hiker { Hiker }
import ./raster
import ./terrain { Terrain }
import ./trail { Trail }
import ./trail_csv { LoadedTrail, Purpose }
import ./units { Unit }

pub type BadFile { pub message: Text }

pub fn load_terrain(heights: Path, land_map: Path?, unit: Unit) -> Terrain {
  text = read(heights)
  var land = Terrain.new(raster.parse(text), unit) catch e { fail bad_file(heights, e.message) }
  if land.height_range() is none { fail bad_file(heights, "it has no heights") }
  if land_map is some(path) {
    map_text = read(path)
    land.restrict_to(raster.parse(map_text)) catch e { fail bad_file(path, e.message) }
  }

  land
}

pub fn load_hikers(path: Path) -> List<Hiker> {
  text = read(path)
  hiker.parse(text) catch e { fail bad_file(path, e.message) }
}

// Loads a trail that's only to be printed.
pub fn load_trail(path: Path, land: Terrain) -> LoadedTrail {
  parse_trail(path, read(path), land, :printing)
}

fn parse_trail(path: Path, text: Str, land: Terrain, purpose: Purpose) -> LoadedTrail {
  trail_csv.parse(text, land, purpose) catch e { fail bad_file(path, e.message) }
}

fn read(path: Path) -> Text {
  io.read_text(path) catch e { fail BadFile { message: e.unquoted() } }
}

fn bad_file(path: Path, reason: Str) -> BadFile {
  BadFile { message: "{path.display()}: {reason}" }
}

// The file that the trail is kept in.
pub type TrailFile {
  path: Path,
  // What it held when it was opened.
  pub readonly loaded: LoadedTrail = LoadedTrail {},
  // The trail that it's known to hold, if any.
  saved: Trail?,
  // What it may hold if nobody else has written to it.
  own_contents: List<List<u8>> = [],
}

// Loads a trail that's to be edited. It starts empty if there's no such file.
pub fn TrailFile.open(take path: Path, land: Terrain) -> TrailFile {
  found = file_changes.snapshot(path) catch e { fail BadFile { message: e.unquoted() } }
  contents = found.bytes else return TrailFile { path, saved: Trail {} }
  text = contents.utf8() else fail bad_file(path, "it isn't UTF-8 text")
  loaded = parse_trail(path, text, land, :editing)
  TrailFile { path, loaded, saved: loaded.trail, own_contents: [contents] }
}

pub fn TrailFile.holds(self, trail: Trail) -> Bool { @saved == trail }

// A trail that hasn't changed isn't written, so that looking at a file leaves it as it was. This
// fails with `changed` if it would replace someone else's work.
pub fn TrailFile.save(edit self, trail: Trail, land: Terrain) {
  if @holds(trail) { return }

  @saved = none
  contents = trail_csv.format(trail, land).into_bytes()
  found = file_changes.snapshot(@path)
  if found.bytes is some(other) and other != contents and not @own_contents.has(other) {
    fail io.error(@path, :changed)
  }

  // A save that fails may still have replaced the file.
  @own_contents.push_unique(contents)
  found.replace_if_unchanged(@path, contents)
  (@saved, @own_contents) = (trail, [contents])
}
