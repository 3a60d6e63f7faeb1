// What the lecturer asked for, and all that's worked out from it.
import ./basins { Basins }
import ./complex { Complex }
import ./method { Method }
import ./orbit { Solver, StepLimit }
import ./roots { Roots }
import ./view { View }

pub data Request {
  title: Text,
  roots: Roots,
  view: View,
  methods: List<Method>,
  max_steps: StepLimit,
  starts: List<Complex>,  // the guesses to trace
}

pub type Study { pub readonly request: Request, pub readonly maps: List<Basins> }
  claim @maps.size == @request.methods.size

  // Every method numbers the same roots in the same way, over the same pixels.
  claim every map in @maps {
    identical(map.solver.roots, @request.roots) and identical(map.view, @request.view)
  }

pub fn Study.new(request: Request) -> Study {
  var maps = List<Basins>()
  for method in request.methods {
    maps.push(Basins(Solver(request.roots, method, request.max_steps), request.view))
  }

  Study { request, maps }
}
