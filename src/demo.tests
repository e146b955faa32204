// README.md's walk through the demo.
import ./hiker
import ./raster
import ./rig { Rig }
import ./stakes
import ./terrain { Terrain }
import ./trail_csv

const demo_heights: [u8] = embed "../demo/hill.asc"
const demo_land: [u8] = embed "../demo/land.asc"
const demo_hikers: [u8] = embed "../demo/hikers.csv"
const demo_trail: [u8] = embed "../demo/trail.csv"

test "in the demo, two suggestions and three pads get everyone through" {
  var land = Terrain.new(raster.parse(demo_heights.utf8_lossy()), :meters)
  land.restrict_to(raster.parse(demo_land.utf8_lossy()))
  trail = trail_csv.parse(demo_trail.utf8_lossy(), land, :editing).trail
  var rig = Rig.new(land, trail, hiker.parse(demo_hikers.utf8_lossy()))
  rig.search("s")
  rig.search("\rs")
  expect rig.press("\rf").contains("Suggested: 3 pads.\n")
  rig.press("\r")
  added = rig.app.description()
    .filter_map(line => line.cut_text("rest pad at ").1?.words().first().map(mark => copy mark))
  expect added == ["189.8", "280.0", "362.8"]
  expect rig.app.assessment.obstacles == [none, none, none, none]
  expect rig.app.description()[1].starts_with("484.3 m in 17 stretches.")
}

const readme: [u8] = embed "../README.md"

test "README.md shows the first rows of the original demo trail's stake sheet" {
  land = Terrain.new(raster.parse(demo_heights.utf8_lossy()), :meters)
  trail = trail_csv.parse(demo_trail.utf8_lossy(), land, :printing).trail
  sheet = stakes.sheet(land, trail, hiker.parse(demo_hikers.utf8_lossy()), 25_000_000, :meters)
  expect readme.contains("demo/hikers.csv demo/trail.csv --stakes 25m\n")
  expect readme.contains("```\n{sheet.lines()[..3].join("\n")}\n```")
}
