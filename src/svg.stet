// The pieces of SVG that the picture is made of.
import markup
import unicode/wrapping
import ./palette { Rgb }

pub const paper = "#15171c"
pub const ink = "#e8eaf0"
pub const faint_ink = "#9aa1b0"

pub const line_height = 20

// An SVG file can't measure its own text, so the layout allows this much for each character.
pub const char_width = 7

pub type Anchor = start | middle | end

pub data Style { size: Int = 13, color: Str = ink, anchor: Anchor = :start }

pub fn text(x: Int, baseline: Int, words: Str, style: Style = Style {}) -> Html {
  "<text x='{x}' y='{baseline}' font-size='{style.size}' fill='{style.color}' text-anchor='{style.anchor}'>{words}</text>\n"
}

pub fn shortened(words: Str, max_chars: Int) -> Text {
  if words.char_count() <= max_chars { return words }

  var kept = ""
  for char in words.char_list().first_items(max_chars - 1) { kept.push_char(char) }
  kept + "…"
}

pub fn swatch(x: Int, baseline: Int, color: Rgb) -> Html {
  "<rect x='{x}' y='{baseline - 11}' width='12' height='12' fill='{color.hex()}' stroke='{faint_ink}' stroke-width='0.5'/>\n"
}

// A part of the picture, with its top left at the origin.
pub data Block { parts: List<Html> = [], height: Int = 0 }

// Makes room for another line at the bottom, and returns its baseline.
pub fn Block.new_line(edit self, height: Int = line_height) -> Int {
  @height += height
  @height - 5
}

pub fn Block.add_paragraph(edit self, words: Str, width: Int, style: Style = Style {}) {
  for line in wrapping.at_spaces(words, F64(width), word => F64(word.char_count() * char_width)) {
    @parts.push(text(0, @new_line(), line, style))
  }
}

pub fn Block.at(self, x: Int, y: Int) -> Html {
  "<g transform='translate({x} {y})'>\n{@parts}</g>\n"
}

pub fn Block.append(edit self, below: Block) {
  @parts.push(below.at(0, @height))
  @height += below.height
}

// Draws rows of pixels, one unit each, as one path for each color.
pub fn raster(pixels: [Rgb], width: Int) -> List<Html> {
  require width > 0, pixels.size % width == 0

  var outlines = Map<Rgb, Text>()
  for y in 0..pixels.size / width {
    var x = 0
    for run in pixels[y * width..(y + 1) * width].chunks_by(color => color) {
      outlines.get_or_insert(run[0], "").add("M{x} {y}h{run.size}v1H{x}z")
      x += run.size
    }
  }

  var paths = List<Html>()
  for color, outline in outlines { paths.push("<path fill='{color.hex()}' d='{outline}'/>\n") }
  paths
}

pub fn document(width: Int, height: Int, title: Str, body: Html) -> Text {
  whole: Html = """
    <svg xmlns='http://www.w3.org/2000/svg' width='{width}' height='{height}' viewBox='0 0 {width} {height}' font-family='Helvetica, Arial, sans-serif'>
    <title>{title}</title>
    <rect width='{width}' height='{height}' fill='{paper}'/>
    {body}</svg>

    """
  whole.xml()
}

expect shortened("0 → 1 → 0", 9) == "0 → 1 → 0"
expect shortened("0 → 1 → 0", 4) == "0 →…"

test "neighbors of one color are drawn as one run" {
  red = Rgb { red: 255, green: 0, blue: 0 }
  black = Rgb { red: 0, green: 0, blue: 0 }
  expect Html.join(raster([red, red, black, red], 2)).text()
    == "<path fill='#ff0000' d='M0 0h2v1H0zM1 1h1v1H1z'/>\n<path fill='#000000' d='M0 1h1v1H0z'/>\n"
}
