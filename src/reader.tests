// Reads a saved picture back as a viewer would see it. It knows just the SVG that the command
// writes.

pub data Rectangle { x: Int, y: Int, width: Int, height: Int, fill: Text }
pub data Label { x: Int, y: Int, text: Text, anchor: Text }

// Positions are on the page, with each group's translation applied.
pub data Drawing {
  width: Int = 0,
  height: Int = 0,
  rectangles: List<Rectangle> = [],
  labels: List<Label> = [],
  strips: List<List<Rectangle>> = [],  // those of the rectangles that make up each heat strip
}

pub fn read(svg: Str) -> Drawing {
  var drawing = Drawing {}, is_in_strip = false
  var origins: List<(Int, Int)> = [(0, 0)]
  for element in svg.split('<').list()[1..] {
    (tag, content) = element.cut('>')
    (left, top) = origins.last() else panic("a group is closed twice")
    match tag.cut(' ').0 {
      "svg" => {
        drawing.width = number(tag, "width")
        drawing.height = number(tag, "height")
      }
      "g" => {
        (across, down) = translation(tag)
        origins.push((left + across, top + down))
        is_in_strip = attribute(tag, "class") == "strip"
        if is_in_strip { drawing.strips.push([]) }
      }
      "/g" => {
        _ = origins.pop()
        is_in_strip = false
      }
      "rect" => {
        shape = Rectangle {
          x: left + number(tag, "x"),
          y: top + number(tag, "y"),
          width: number(tag, "width"),
          height: number(tag, "height"),
          fill: attribute(tag, "fill") else panic("{tag} has no fill"),
        }

        drawing.rectangles.push(shape)
        if is_in_strip { drawing.strips[drawing.strips.size - 1].push(shape) }
      }
      "text" => drawing.labels.push(Label {
        x: left + number(tag, "x"),
        y: top + number(tag, "y"),
        text: content else "",
        anchor: attribute(tag, "text-anchor") else "start",
      })
      "title" | "/title" | "/text" | "/svg" => {}
      else => panic("{tag} could change what's seen")
    }

    if tag.contains("opacity") or tag.contains("style") { panic("{tag} could change a color") }
  }

  drawing
}

fn attribute(tag: Str, name: Str) -> Str? {
  rest = try tag.cut_text(" {name}=").1
  rest[1..].cut_text(rest[..1]).0
}

fn number(tag: Str, name: Str) -> Int {
  (attribute(tag, name) else "0").to_int() else panic("{tag} has a bad {name}")
}

fn translation(tag: Str) -> (Int, Int) {
  transform = attribute(tag, "transform") else return (0, 0)
  [across, down] = transform.trim_prefix("translate(")
      .trim_suffix(")")
      .words()
      .filter_map(word => word.to_int())
    else panic("{tag} isn't a translation")
  (across, down)
}

// The color of each pixel across the page, where later rectangles hide earlier ones.
pub fn Drawing.scan(self, y: Int) -> List<Text> {
  var line: List<Text> = List.filled(@width, "")
  for shape in @rectangles {
    if not (shape.y <= y < shape.y + shape.height) { continue }
    for x in shape.x..shape.x + shape.width { line[x] = shape.fill }
  }

  line
}

// The color of each pixel along each strip, whose rectangles have to meet with no gap or overlap.
pub fn Drawing.strip_pixels(self) -> List<List<Text>> {
  @strips.map(strip => {
    var pixels = List<Text>()
    for shape in strip {
      expect shape.x == strip[0].x + pixels.size and shape.width > 0
      pixels.grow_by(shape.width, shape.fill)
    }

    pixels
  })
}

pub fn Drawing.label(self, text: Str) -> Label {
  [only] = @labels.filter(label => label.text == text) else panic("{text} isn't there just once")
  only
}

// The legend's color for each load from 0% to 100%, and then for an overload. Each is read where
// the legend's own labels say that it is.
pub fn Drawing.legend(self) -> List<Text> {
  idle = @label("0%")
  full = @label("100%")
  over = @label("over capacity")
  line = @scan(over.y - 4)
  List.filled_by(101, percent => line[idle.x + percent * (full.x - idle.x) / 100])
    + [line[over.x - 12]]
}

// How bright a color such as #141a38 looks: its relative luminance, as WCAG defines it.
pub fn luminance(fill: Str) -> F64 {
  expect fill.size == 7 and fill.starts_with("#")
  [red, green, blue] = [1, 3, 5].map(at => {
    channel = F64(fill[at..at + 2].parse_digits(16) else panic("{fill} isn't a color")) / 255.0
    if channel <= 0.04045 { channel / 12.92 } else { ((channel + 0.055) / 1.055).pow(2.4) }
  }) else panic("there are three")

  0.2126 * red + 0.7152 * green + 0.0722 * blue
}
