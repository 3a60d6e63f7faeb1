// The labeled ticks along a canvas's bottom and left edges.
import markup
import ./canvas { canvas_size }
import ./complex { Complex }
import ./digits
import ./svg { Style, faint_ink }
import ./view { View }

const tick_style = Style { size: 11, color: faint_ink, anchor: :middle }

pub fn real_axis(view: View) -> List<Html> {
  var parts = List<Html>()
  for re in round_numbers(view.center.re, view.radius) {
    z = Complex(re, 0.0)
    x = canvas.spot(view, z).x.to_fixed(1)
    label = svg.text(0, 17, digits.in_view(z, view.center, view.radius), tick_style)
    parts.push(
      "<g transform='translate({x} {canvas_size})'><path d='M0 0v5' stroke='{faint_ink}'/>{label}</g>"
    )
  }

  parts
}

pub fn on_left(y: F64, name: Str) -> Html {
  // A long label is turned on its side, to fit between two canvases.
  label: Html = if name.size <= 5 {
    svg.text(-8, 4, name, Style { ..tick_style, anchor: :end })
  } else {
    "<g transform='rotate(-90)'>{svg.text(0, -9, name, tick_style)}</g>"
  }

  "<g transform='translate(0 {y.to_fixed(1)})'><path d='M0 0h-5' stroke='{faint_ink}'/>{label}</g>"
}

// Returns a few round numbers that are within `radius` of `middle`.
pub fn round_numbers(middle: F64, radius: F64) -> List<F64> {
  wanted = radius / 2.5
  power = F64(10).pow(wanted.log10().floor())
  spacing = power * ([1.0, 2.0, 5.0].first_where(factor => factor * power >= wanted) else 10.0)
  first = ((middle - radius) / spacing).ceil()
  List.filled_by(6, k => (first + F64(k)) * spacing).filter(tick => tick <= middle + radius)
}

expect round_numbers(0.0, 2.1) == [-2.0, -1.0, 0.0, 1.0, 2.0]
expect round_numbers(100.0, 7.0) == [95.0, 100.0, 105.0]
