// A Lark processor with a real cache, for tests. It takes the program's types for its input, but
// uses none of the analyzer's or the replay's code.
import ./cache_shape { Shape }
import ./image { Image, Routine }
import ./traffic { Traffic }

// With this, every fetch misses, unless it's of the same address as the last.
pub const one_word_cache = Shape { slots: 1, line_words: 1 }

pub const no_traffic = Traffic { by_port: [] }

// Runs a program until it halts, or reads a port that has nothing left.
pub fn run(program: Image, shape: Shape, traffic: Traffic) -> Outcome {
  var lark = Processor { program, shape, traffic, address: program.entry }
  loop {
    if lark.step() is some(ending) { return lark.outcome(ending) }
  }
}

// The same, for at most `steps` fetches.
pub fn run_at_most(program: Image, shape: Shape, traffic: Traffic, steps: Size) -> Outcome {
  var lark = Processor { program, shape, traffic, address: program.entry }
  for _ in 0..steps {
    if lark.step() is some(ending) { return lark.outcome(ending) }
  }

  lark.outcome(:out_of_steps)
}

// Reads r0 from port 0 before each instruction, so any program ends, and may take any path.
pub fn wander(program: Image, shape: Shape, traffic: Traffic) -> Outcome {
  var lark = Processor { program, shape, traffic, address: program.entry }
  loop {
    lark.fetch()
    choice = lark.read_port(0) else return lark.outcome(:starved(0))
    lark.registers[0] = choice
    if lark.execute() is some(ending) { return lark.outcome(ending) }
  }
}

// `depth` is how many calls hadn't returned yet.
pub data Fetch { address: Int, depth: Size, is_hit: Bool }

// `starved` has the port that had nothing left.
pub type Ending = halted | starved(u16) | out_of_steps

// `output` has each port and value that was written.
pub data Outcome { fetches: List<Fetch>, output: List<(u16, u16)>, ending: Ending }

// The address of each fetch.
pub fn Outcome.path(self) -> List<Int> { @fetches.map(fetch => fetch.address) }

// The address of each fetch that missed.
pub fn Outcome.missed(self) -> List<Int> {
  @fetches.filter_map(fetch => if fetch.is_hit { none } else { some(fetch.address) })
}

// The same, for each run of the routine. A recursive call is part of the run that makes it.
pub fn Outcome.missed_by_run(self, routine: Routine) -> List<List<Int>> {
  var by_run = List<List<Int>>(), run_depth: Size? = none
  for fetch in @fetches {
    if run_depth is some(depth) and fetch.depth < depth { run_depth = none }
    if run_depth is none and fetch.address == routine.start {
      run_depth = fetch.depth
      by_run.push([])
    }

    if run_depth is not none and not fetch.is_hit { by_run[by_run.size - 1].push(fetch.address) }
  }

  by_run
}

type Processor {
  program: Image,
  shape: Shape,
  traffic: Traffic,
  address: Int,
  registers: [u16; 16] = [0; 16],
  memory: Map<u16, u16> = Map(),
  stack: List<Int> = [],
  cached: Map<Int, Int> = Map(),     // By slot.
  delivered: Map<u16, Int> = Map(),  // By port.
  fetches: List<Fetch> = [],
  output: List<(u16, u16)> = [],
}

fn Processor.outcome(take self, ending: Ending) -> Outcome {
  Outcome { fetches: @fetches, output: @output, ending }
}

fn Processor.step(edit self) -> Ending? {
  @fetch()
  @execute()
}

fn Processor.fetch(edit self) {
  line = @address / @shape.line_words
  slot = line % @shape.slots
  @fetches.push(Fetch { address: @address, depth: @stack.size, is_hit: @cached.get(slot) == line })
  @cached[slot] = line
}

fn Processor.read_port(edit self, port: u16) -> u16? {
  value = try @traffic.by_port.get(port)?.get(@delivered.get(port) else 0)
  @delivered.increment(port)
  value
}

// Returns why, if there's no instruction after this one.
fn Processor.execute(edit self) -> Ending? {
  instruction = @program.code[@address]
  (operand, b) = (instruction.operand, @registers[instruction.b])
  var a = @registers[instruction.a]
  @address += 1
  match instruction.opcode {
    :pad => panic("the program ran into padding")
    :nop => {}
    :halt => return :halted
    :ret => @address = @stack.pop() else return :halted
    :jump => @address = operand
    :jump_if_zero => if a == 0 { @address = operand }
    :jump_if_nonzero => if a != 0 { @address = operand }
    :call => @stack.push(replace(edit @address, operand))
    :dispatch => {
      target = @program.tables[operand].get(a) else return :halted
      @stack.push(replace(edit @address, target))
    }
    :set => a = operand
    :add_number => a = a +% operand
    :subtract_number => a = a -% operand
    :shift_left => a = if operand < 16 { a <<% operand } else { 0 }
    :shift_right => a = if operand < 16 { a >> operand } else { 0 }
    :move => a = b
    :add => a = a +% b
    :subtract => a = a -% b
    :bit_and => a &= b
    :bit_or => a |= b
    :bit_xor => a ^= b
    :load => a = @memory.get(b +% operand) else 0
    :store => @memory[b +% operand] = a
    :input => a = @read_port(operand) else return :starved(operand)
    :output => @output.push((operand, a))
  }

  @registers[instruction.a] = a
  none
}
