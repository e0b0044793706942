// Reads a finished chart back, so that tests can judge what a viewer would show. It takes the
// chart's place and size from the picture, and shares no code with what drew it.
import ./text_reader { between, number }

// Places are printed to a hundredth of a pixel, so a distance between them is good to this.
pub const pixel_rounding = 0.02

pub data Point { x: F64, y: F64 }

pub fn Point.distance(self, other: Point) -> F64 { (@x - other.x).hypot(@y - other.y) }

pub data Circle { center: Point, radius: F64 }

// One element of the SVG.
pub data Shape {
  tag: Text,
  attributes: Map<Text, Text>,
  text: Text,
  group: Text,
  block: Point?,  // The corner of the panel's block that it's in, if it's in the panel.
}

pub data Picture { shapes: List<Shape> }

// Reads a place such as 465.00,460.00.
pub fn point(text: Str) -> Point {
  (x, some(y)) = text.cut(',') else panic("'{text}' isn't a point")
  Point { x: number(x), y: number(y) }
}

fn read_attributes(text: Str) -> Map<Text, Text> {
  pieces = text.split_in(ascii_set("'\""))
  var found = Map<Text, Text>()
  for at in 1..pieces.size by 2 { found[pieces[at - 1].trim().trim_suffix("=")] = pieces[at] }
  found
}

// A block of the panel is an outermost group that's been moved.
fn block_corner(groups: [Shape]) -> Point? {
  moved = try groups.first_where(group => group.attributes.has("transform"))
  moved.translation()
}

pub fn read(svg: Str) -> Picture {
  var shapes = List<Shape>(), groups = List<Shape>()
  for piece in svg.trim_prefix("<").split('<') {
    (inside, some(text)) = piece.cut('>') else panic("a tag isn't closed")
    if inside == "/g" { _ = groups.pop() }
    if inside.starts_with("/") { continue }

    (tag, attributes) = inside.cut(' ')
    shape = Shape {
      tag,
      attributes: read_attributes(attributes else ""),
      text,
      group: groups.last()?.get("class") else "",
      block: block_corner(groups),
    }

    if tag == "g" { groups.push(shape) } else { shapes.push(shape) }
  }

  Picture { shapes }
}

pub fn Shape.get(self, name: Str) -> Text { @attributes.get(name) else "" }

pub fn Shape.has_class(self, class: Str) -> Bool { @get("class").words().has(class) }

pub fn Shape.is_in_panel(self) -> Bool { @block is not none }

pub fn Shape.translation(self) -> Point { point(between(@get("transform"), "translate(", ")")) }

pub fn Shape.circle(self) -> Circle {
  Circle {
    center: Point { x: number(@get("cx")), y: number(@get("cy")) },
    radius: number(@get("r")),
  }
}

// Returns the shapes on the chart that have this class, and are in a group of that class.
pub fn Picture.find_all(self, class: Str, group: Str = "") -> List<Shape> {
  @shapes.filter(
    shape => not shape.is_in_panel() and shape.group == group and shape.has_class(class)
  )
}

pub fn Picture.only(self, class: Str, group: Str = "") -> Shape {
  [shape] = @find_all(class, group) else panic("there isn't exactly one {class} in '{group}'")
  shape
}

pub fn Picture.rim(self) -> Circle { @only("disc").circle() }

// Returns where a reflection belongs, on a chart with this rim. Inductive loads are above the axis.
pub fn Circle.place_of(self, re: F64, im: F64) -> Point {
  Point { x: @center.x + @radius * re, y: @center.y - @radius * im }
}

// Reads the corners of a polyline or a polygon, or of a path that's one unbroken line. A point that
// repeats the one before is left out.
pub fn Shape.points(self) -> List<Point> {
  listed = if @tag == "path" { @get("d").trim_prefix("M").replace("L", "") } else { @get("points") }
  var found = listed.words().map(point)
  found.dedup()
  found
}

// Returns the lines of text in the panel that have this class, from the top down.
pub fn Picture.panel_lines(self, class: Str) -> List<Shape> {
  @shapes.filter(shape => shape.is_in_panel() and shape.tag == "text" and shape.has_class(class))
}

pub fn Picture.panel_texts(self, class: Str) -> List<Text> {
  @panel_lines(class).map(line => line.text)
}

// Returns how far down the picture a line is, if it's directly in a block of the panel.
pub fn Shape.baseline(self) -> F64 {
  (@block else panic("'{@text}' isn't in the panel")).y + number(@get("y"))
}

// Less than half of a circle. The angles are in radians, clockwise on the screen.
pub data Arc { circle: Circle, start: Point, end: Point, start_angle: F64, turn: F64 }

fn Circle.angle_to(self, place: Point) -> F64 { (place.y - @center.y).atan2(place.x - @center.x) }

// Finds the center as the SVG standard says to, for the smaller of the two arcs.
fn arc_between(start: Point, end: Point, radius: F64, is_clockwise: Bool) -> Arc {
  chord = start.distance(end)
  side = if is_clockwise { 1.0 } else { -1.0 }
  reach = side * (radius * radius - chord * chord / 4.0).sqrt() / chord
  center = Point {
    x: (start.x + end.x) / 2.0 - reach * (end.y - start.y),
    y: (start.y + end.y) / 2.0 + reach * (end.x - start.x),
  }

  circle = Circle { center, radius }
  turn = side * 2.0 * (chord / 2.0 / radius).asin()
  Arc { circle, start, end, start_angle: circle.angle_to(start), turn }
}

// Reads a path that's made of arcs, and nothing else.
pub fn Shape.arcs(self) -> List<Arc> {
  @get("d").trim_prefix("M").split('M').map(piece => {
    [start, radii, "0", "0", sweep, end] = piece.words().list() else panic("'{piece}' isn't an arc")
    radius = point(radii.trim_prefix("A"))
    if radius.x != radius.y { panic("'{piece}' isn't round") }
    arc_between(point(start), point(end), radius.x, sweep == "1")
  })
}

// Returns evenly spaced points, with both ends.
pub fn Arc.points(self) -> List<Point> {
  (center, radius) = (@circle.center, @circle.radius)
  List.filled_by(25, step => {
    angle = @start_angle + @turn * F64(step) / 24.0
    Point { x: center.x + radius * angle.cos(), y: center.y + radius * angle.sin() }
  })
}

pub fn Arc.distance(self, place: Point) -> F64 {
  from_middle = @circle.angle_to(place) - @start_angle - @turn / 2.0
  if from_middle.cos() >= (@turn / 2.0).cos() {
    (place.distance(@circle.center) - @circle.radius).abs()
  } else {
    min(place.distance(@start), place.distance(@end))
  }
}

test "an arc is read as a viewer draws it" {
  [arc] = read("<path d='M10,0 A10,10 0 0 1 0,10'/>").shapes[0].arcs() else panic("there's one")
  expect arc.circle.center.distance(Point { x: 0.0, y: 0.0 }) < 1e-9
  expect arc.points()[8].distance(Point { x: F64(75).sqrt(), y: 5.0 }) < 1e-9
  expect arc.distance(Point { x: 3.0, y: 4.0 }).is_near(5.0, 1e-9)
  expect arc.distance(Point { x: 10.0, y: -7.0 }).is_near(7.0, 1e-9)
}
