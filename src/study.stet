// What the lecturer asked for, and all that's worked out from it.
import ./basins { Basins }
import ./complex { Complex }
import ./method { Method }
import ./orbit { Solver, StepLimit, Tolerance }
import ./polynomial { Polynomial }
import ./roots { Roots }
import ./view { View }

pub data Request {
  title: Text,
  polynomial: Polynomial,
  roots: Roots,
  view: View,
  methods: List<Method>,
  max_steps: StepLimit,
  tolerance: Tolerance? = none,
  starts: List<Complex>,  // the guesses to trace
}

pub type Study { pub readonly request: Request, pub readonly maps: List<Basins> }
  claim @maps.size == @request.methods.size

  // Every method numbers the same roots in the same way, over the same pixels.
  claim every map in @maps {
    identical(map.solver.roots, @request.roots) and identical(map.view, @request.view)
  }

  // Map k is of the k-th method that was asked for, with the step limit and tolerance asked for.
  claim every k in 0..@maps.size {
    identical(@maps[k].solver.method, @request.methods[k])
      and @maps[k].solver.max_steps == @request.max_steps
      and identical(@maps[k].solver.tolerance, @request.tolerance)
  }

pub fn Study.new(request: Request) -> Study {
  claim identical(result.request, request)

  var maps = List<Basins>()
  for method in request.methods {
    solver = Solver(request.roots, method, request.max_steps, request.tolerance)
    maps.push(Basins(solver, request.view))
  }

  Study { request, maps }
}
