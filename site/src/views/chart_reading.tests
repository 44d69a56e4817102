// Reads a chart back, and judges its labels as a reader would, from where things are drawn. It
// shares nothing with the code that draws or places them.
import test_tabs { BoundingBox, BrowserTab, css }

// A name is right beside an area if it's no farther from it than its letters are high.
const beside = 12.0

// An area that's thinner than this is hidden under its lines.
const hairline = 0.5

pub data Point { x: F64, y: F64 }

// A shaded area's upper and lower edges, from left to right.
pub data Area { color: Text, roof: List<Point>, floor: List<Point> }

// A label that names a shaded area has that area's color.
pub data Name { text: Text, box: BoundingBox, color: Text? = none, pointer: BoundingBox? = none }

fn path_of(tab: BrowserTab, shape: Str) -> Text {
  tab.attribute(shape, "d") else panic("it isn't a path")
}

// A drawing is 52 wide and 100 high.
fn points_of(path: Str) -> List<Point> {
  path.replace("M", "").replace("Z", "").split(' ').list().map(pair => {
    [x, y] = pair.split(',').list().filter_map(it => it.to_float()) else panic("it isn't a point")
    Point { x, y }
  })
}

// Reads a shape back in kilograms, at one week's column. A line has one height, and a band has its
// top and then its bottom.
pub fn heights_at(tab: BrowserTab, shape: Str, column: Int, top_kg: Int) -> List<Int> {
  points_of(path_of(tab, shape))
    .filter(it => it.x == F64(column) + 0.5)
    .map(it => ((100.0 - it.y) / 100.0 * F64(top_kg)).round().to_int() else panic("no number"))
}

// Where a path is in the window. Everything from here on is in pixels.
fn pixels_of(path: Str, chart: BoundingBox) -> List<Point> {
  points_of(path).map(it => Point {
    x: chart.x + chart.width * it.x / 52.0,
    y: chart.y + chart.height * it.y / 100.0,
  })
}

pub fn Area.new(color: Str, path: Str, chart: BoundingBox) -> Area {
  points = pixels_of(path, chart)
  Area { color, roof: points[..points.size / 2], floor: points[points.size / 2..].reversed() }
}

fn depth_at(line: [Point], x: F64) -> F64? {
  next = line.partition_point(it => it.x <= x)
  (left, right) = (try line.get(next - 1), try line.get(next))
  left.y + (right.y - left.y) * (x - left.x) / (right.x - left.x)
}

// Each pixel across a box.
fn across(box: BoundingBox) -> List<F64> {
  count = box.width.to_int() else panic("no number")
  List.filled_by(count + 1, i => box.x + F64(i))
}

// It's none if no part of the area is straight above or below the box.
fn Area.distance_to(self, box: BoundingBox) -> F64? {
  across(box)
    .filter_map(x => {
      (top, bottom) = (try depth_at(@roof, x), try depth_at(@floor, x))
      if bottom - top < hairline { return none }
      max(max(top - box.y - box.height, box.y - bottom), 0.0)
    })
    .min()
}

fn Area.holds(self, x: F64, y: F64) -> Bool {
  (depth_at(@roof, x) else return false) <= y <= (depth_at(@floor, x) else return false)
}

// What's wrong with an area's name, if anything is.
fn fault_of(name: Name, areas: [Area]) -> Text? {
  color = try name.color
  own = areas.first_where(it => it.color == color) else panic("its area isn't drawn")
  others = areas.filter(it => it.color != color).filter_map(it => it.distance_to(name.box))
  if others.has(0.0) { return "is on another color" }
  if name.pointer is some(pointer) {
    (top, bottom) = (pointer.y, pointer.y + pointer.height)
    (start, tip) = if top > name.box.y { (top, bottom) } else { (bottom, top) }
    is_joined = name.box.x < pointer.x < name.box.x + name.box.width
      and name.box.y - 5.0 < start < name.box.y + name.box.height + 5.0
    return if is_joined and own.holds(pointer.x, tip) { none } else { "points at something else" }
  }

  distance = own.distance_to(name.box) else return "is far from its area"
  if distance > beside { return "is far from its area" }
  if others.any(it => it <= distance) { "is nearer to another color" } else { none }
}

// Each pair of labels that touch.
pub fn touching(names: [Name]) -> List<Text> {
  var found = List<Text>()
  for i, name in names {
    for other in names[..i] {
      if name.box.overlaps(other.box) { found.push("{name.text} touches {other.text}") }
    }
  }

  found
}

pub fn faults(names: [Name], areas: [Area]) -> List<Text> {
  var found = names.filter_map(name => "{name.text} {try fault_of(name, areas)}") + touching(names)
  for i, name in names {
    for j, other in names {
      if j != i and other.pointer is some(pointer) and pointer.overlaps(name.box) {
        found.push("{other.text} points through {name.text}")
      }
    }
  }

  found
}

pub fn names_at(tab: BrowserTab, selector: Str) -> List<Name> {
  (texts, boxes) = (tab.texts(css(selector)), tab.bounding_boxes(css(selector)))
  expect texts.size == boxes.size
  List.filled_by(texts.size, i => Name { text: texts[i], box: boxes[i] })
}

// Everything that's written on the charts that the selector finds, with their scales and months.
pub fn names_in(tab: BrowserTab, charts: Str) -> List<Name> {
  names_at(tab, "{charts} :is(.chart-label, .wait-label, .gridline span, .months > span)")
}

fn areas_in(tab: BrowserTab, chart: Str) -> List<Area> {
  frame = tab.bounding_box(css("{chart} svg[role=img]"))
  [gain, loss, gap] = ["gain", "loss", "gap"].map(
    it => Area(it, path_of(tab, css("{chart} path.{it}")), frame)
  ) else panic("there are three")
  if tab.count(css("{chart} path.eaten")) == 0 { return [gain, loss, gap] }

  // A small chart paints its gain over the foot of its gap, and stands the old sward on the axis.
  sward = pixels_of(path_of(tab, css("{chart} path.eaten")), frame)
  (roof, axis) = (sward[..sward.size - 2], sward[sward.size - 2..].reversed())
  [gain, loss, Area { ..gap, floor: gain.roof }, Area { color: "old_sward", roof, floor: axis }]
}

// The faults of the one chart that the selector finds.
pub fn faults_in(tab: BrowserTab, chart: Str) -> List<Text> {
  areas = areas_in(tab, chart)
  var shaded = Map<Text, (Text, BoundingBox?)>()
  for area in areas {
    leader = css("{chart} .leader.{area.color}")
    pointer = if tab.count(leader) > 0 { some(tab.bounding_box(leader)) } else { none }
    for text in tab.texts(css("{chart} .chart-label.{area.color}")) {
      shaded[text] = (area.color, pointer)
    }
  }

  names = names_in(tab, chart).map(name => {
    (color, pointer) = shaded.get(name.text).map(it => (some(it.0), it.1)) else (none, none)
    Name { ..name, color, pointer }
  })

  faults(names, areas)
}

// Where the letters of a label on the year chart are.
pub fn Name.without_padding(self) -> Name {
  Name { ..self, box: BoundingBox { ..@box, y: @box.y + 3.0, height: @box.height - 6.0 } }
}

pub type Side = above | through | below

// Where one of the year chart's lines passes a label's letters.
pub fn side_of(tab: BrowserTab, line: Str, name: Name) -> Side {
  frame = tab.bounding_box(css(".year-chart svg"))
  points = pixels_of(path_of(tab, css(".year-chart path.{line}")), frame)
  box = name.without_padding().box
  depths = across(box).filter_map(x => depth_at(points, x))
  expect not depths.is_empty()
  if depths.all(it => it < box.y) { return :above }
  if depths.all(it => it > box.y + box.height) { :below } else { :through }
}
