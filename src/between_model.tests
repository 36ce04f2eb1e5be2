// The plain version of what's between runs. It follows every path, one instruction at a time, and
// notes where each stands among the critical routine's runs. It uses none of the analyzer's code.
import ./image { Image }

type Stage =
  | before_any_run
  | running
  | after_run(fetched: Int?)  // A path may remember any one address that it has fetched since.

// How a routine was entered. What it goes on to do, until it returns, depends on nothing else.
type Call { start: Int, stage: Stage }

// A place inside a call. The start of the program is in none.
type Visit { call: Call?, address: Int, stage: Stage }

// The addresses that some path fetches after one run has ended and before the next begins. There
// are none unless the routine repeats, and then the call that begins a later run is one.
pub fn addresses(program: Image, critical: Size) -> Set<Int> {
  run_start = program.routines[critical].start
  stage = if program.entry == run_start { Stage.running } else { :before_any_run }
  var between = Set<Int>(), seen = Set<Visit>()
  var waiting = Map<Call, List<Visit>>(), returned = Map<Call, List<Stage>>()
  var pending: List<Visit> = [Visit { call: none, address: program.entry, stage }]
  while pending.pop() is some(visit) {
    if seen.has(visit) { continue }
    seen.add(visit)
    if visit.stage is :after_run(none) {
      pending.push(Visit { ..visit, stage: :after_run(visit.address) })
    }

    instruction = program.code[visit.address]
    onward = Visit { ..visit, address: visit.address + 1 }
    jumped = Visit { ..visit, address: instruction.operand }
    var callees = List<Int>()
    match instruction.opcode {
      :halt => {}
      :jump => pending.push(jumped)
      :jump_if_zero | :jump_if_nonzero => pending.extend([onward, jumped])
      :call => callees.push(instruction.operand)
      :dispatch => for target in program.tables[instruction.operand] { callees.push(target) }
      :ret => if visit.call is some(call) {
        returned[call].push(visit.stage)
        for caller in waiting[call] { pending.push(caller.resumed(visit.stage)) }
      }
      else => pending.push(onward)
    }

    for start in callees {
      if start == run_start and visit.stage is :after_run(some(fetched)) { between.add(fetched) }
      call = Call { start, stage: if start == run_start { :running } else { visit.stage } }
      waiting.get_or_insert(call, []).push(onward)
      pending.push(Visit { call, address: start, stage: call.stage })
      for at_return in returned.get_or_insert(call, []) { pending.push(onward.resumed(at_return)) }
    }
  }

  between
}

// A run only ends when it returns to a caller that wasn't part of it.
fn Visit.resumed(self, at_return: Stage) -> Visit {
  ends_run = at_return is :running and @stage is not :running
  Visit { ..self, stage: if ends_run { :after_run(none) } else { at_return } }
}
