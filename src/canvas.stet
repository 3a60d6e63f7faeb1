// The square that a map or a graph is drawn on, and the lines and dots that are cut to fit it.
import markup
import ./complex { Complex }
import ./svg { paper }
import ./view { View }

// The square is always this wide in the layout, and more pixels only make a map finer.
pub const canvas_size = 480

pub const extent = F64(canvas_size)

// A place in the layout, from the canvas's top left. It may be far outside the canvas.
pub data Spot { x: F64, y: F64 }

pub Spot is vector

pub fn spot(view: View, z: Complex) -> Spot {
  (across, down) = view.locate(z)
  Spot { x: across, y: down } * extent
}

pub fn Spot.is_on_canvas(self) -> Bool { 0.0 <= @x <= extent and 0.0 <= @y <= extent }

pub fn Spot.coordinates(self) -> Text { "{@x.to_fixed(1)} {@y.to_fixed(1)}" }

fn Spot.flipped(self) -> Spot { Spot { x: @y, y: @x } }

// Returns the part of a line that's on the canvas. Viewers drop a line whose end is very far away.
pub fn clip(from: Spot, to: Spot) -> (Spot, Spot)? {
  (a, b) = try clip_across(from, to)
  (c, d) = try clip_across(a.flipped(), b.flipped())
  (c.flipped(), d.flipped())
}

fn clip_across(from: Spot, to: Spot) -> (Spot, Spot)? {
  if max(from.x, to.x) < 0.0 or min(from.x, to.x) > extent { return none }

  // Measuring from the nearer end keeps the digits that the farther one has lost.
  near = if from.x.abs() < to.x.abs() { from } else { to }
  rise = (to.y - from.y) / (to.x - from.x)
  (slide(from, near, rise), slide(to, near, rise))
}

fn slide(end: Spot, near: Spot, rise: F64) -> Spot {
  x = end.x.clamp(0.0, extent)
  if x == end.x { end } else { Spot { x, y: near.y + rise * (x - near.x) } }
}

// The lines and dots of one path, as far as they're on the canvas.
pub type Sketch { joins: Text, dots: Text }

pub fn Sketch.new() -> Sketch { Sketch { joins: "", dots: "" } }

pub fn Sketch.add_dot(edit self, at: Spot) {
  if at.is_on_canvas() { @dots += "M{at.coordinates()}h0" }
}

pub fn Sketch.add_line(edit self, start: Spot, end: Spot) {
  (from, to) = clip(start, end) else return
  @joins += "M{from.coordinates()}L{to.coordinates()}"
}

// Gives it a dark edge, so that it shows on any color.
pub fn Sketch.stroke(self, color: Str, dashes: Str = "none") -> Html {
  """
    <g fill='none' stroke-linecap='round'>
    <path d='{@joins}' stroke='{paper}' stroke-width='3.2' stroke-opacity='0.7'/>
    <path d='{@dots}' stroke='{paper}' stroke-width='7.5'/>
    <path d='{@joins}' stroke='{color}' stroke-width='1.4' stroke-dasharray='{dashes}'/>
    <path d='{@dots}' stroke='{color}' stroke-width='5'/>
    </g>

    """
}
