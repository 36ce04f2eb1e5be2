// The proofs are about the paths that paths.stet allows, so they'd say little if it left some out.
import random { Rng }
import ./emulator
import ./helpers { counted_program, random_input, random_shape }

type Trace { program: Image, shape: Shape, path: List<Address>, hits: List<Bool> }

// An emulator's run is a path, and hits just where its line is cached.
fn random_trace(edit rng: Rng) -> Trace {
  tested claim succeeds and every step, address in result.path {
    leads_to(result.program, result.path[..step], address)
      and is_cached(result.shape, result.path[..step], address / result.shape.line_words)
        == result.hits[step]
  }

  (program, shape) = (counted_program(edit rng), random_shape(edit rng))
  outcome = emulator.run(program, shape, random_input(edit rng))

  // The claim goes back over the whole path at each step, so only the start of it is kept.
  fetches = outcome.fetches.first_items(100)
  path = fetches.map(fetch => Address(fetch.address))
  Trace { program, shape, path, hits: fetches.map(fetch => fetch.is_hit) }
}

test "the claims' paths and cache are the emulator's" (seed: u64) {
  set_time_limit(120s)
  var rng = random.new(seed)
  expect random_trace(edit rng).hits.first() == false
}
