// The tests of pictures and graphs build their requests here.
import ./formula { parse, parse_fraction }
import ./roots { roots_of }
import ./view { Domain, Side }

// Unlike `Options.request`, this refuses no view.
pub fn request_of(
  title: Str,
  domain: Domain,
  center: Str,
  radius: Str,
  side: Side = 1,
  methods: [Method] = [],
  max_steps: StepLimit = 1,
  starts: [Complex] = [],
) -> Request {
  Request {
    title,
    polynomial: parse(title),
    roots: roots_of(title),
    view: View(parse_fraction(center), parse_fraction(radius), side, domain),
    methods,
    max_steps,
    starts,
  }
}
