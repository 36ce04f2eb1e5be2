import random { Rng }
import ./assembler
import ./cache_shape { Shape }
import ./conflicts { Conflict }
import ./image { Image, Routine }
import ./isa { Instruction, Opcode }
import ./model
import ./replay { Workload }
import ./survey { Estimate, Question, Survey }
import ./traffic { Traffic }

// Assembles a program that's written with `|` between its lines.
pub fn assembled(source: Str) -> Image { assembler.assemble(source.replace("|", "\n")) }

// The source of a routine for each of the names, which has this many words and does nothing.
pub fn idle(names: Str, words: Size) -> Text {
  names.words().map(name => "routine {name}|{"nop|".repeat(words - 1)}ret").join("|")
}

pub fn estimated(program: Image, shape: Shape, critical: Size) -> Estimate {
  :estimated(estimate) =
    Survey.new(program, Question { shape, critical }) else panic("only traffic is replayed")
  estimate
}

// As in "f<>g 18, f>h 2", if f and g evict each other, and f evicts h.
pub fn described(program: Image, found: [Conflict]) -> Text {
  names = program.routines.map(routine => routine.name)
  parts = found.map(each => {
    left = if each.second_evicts_first { "<" } else { "" }
    right = if each.first_evicts_second { ">" } else { "" }
    "{names[each.first]}{left}{right}{names[each.second]} {each.weight}"
  })

  parts.join(", ")
}

// Joins the lines with any mix of endings, and gives some a comment. The last may have no ending,
// and the first a byte-order mark.
pub fn with_random_endings(edit rng: Rng, lines: [Text]) -> Text {
  var text = if rng.below(4) == 0 { "\u{feff}" } else { "" }
  for index, line in lines {
    text.add(line + ["", "", " ", " ; 1 nop"][rng.below(4)])
    if index == lines.size - 1 and rng.below(2) == 0 { break }

    // An LF just after a CR would be part of that ending.
    ending = ["\r", "\r\n", "\n"][rng.below(if text.ends_with("\r") { 2 } else { 3 })]
    text.add(ending)
  }

  text
}

// Mostly small enough for lines to conflict, but a line can be long enough for several routines.
// With one word in a line, a program can need several batches.
pub fn random_shape(edit rng: Rng) -> Shape {
  line_words = rng.between(1, [2, 4, 7, 24][rng.below(4)])
  Shape { slots: rng.between(1, if line_words > 4 { 3 } else { 8 }), line_words }
}

// Leaves a third of the programs packed. The others get gaps, which needn't be whole lines.
fn with_random_gaps(edit rng: Rng, packed: Image) -> Image {
  var program = copy packed
  for _ in 0..[0, 1, 4][rng.below(3)] {
    program = program.with_gap(rng.below(program.routines.size), rng.between(1, 12))
  }

  program
}

// Routines r0, r1 and so on, in any order, with gaps between them and jumps anywhere. The first is
// named main. Unless it's recursive, a routine only calls those with higher numbers.
pub fn random_program(edit rng: Rng, count: Size, longest: Size, is_recursive: Bool) -> Image {
  // Most draws reach little of their code, so this usually takes the best of several.
  draws = List.filled_by([1, 4, 16, 16][rng.below(4)], _ => {
    packed_program(edit rng, count, longest, is_recursive)
  })

  best = draws.max_by(program => reached(program).count(is_reached => is_reached))
  with_random_gaps(edit rng, best else panic("there's at least one draw"))
}

// By address.
fn reached(program: Image) -> List<Bool> {
  model.explore_any_depth(program, 1, program.code.size)[0].map(seen => not seen.is_empty())
}

fn packed_program(edit rng: Rng, count: Size, longest: Size, is_recursive: Bool) -> Image {
  names = List.filled_by(count, index => routine_name(index))
  var routines = List.filled_by(count, index => {
    random_routine(edit rng, index, names[if is_recursive { 0 } else { index + 1 }..], longest)
  })

  // Any routine that has two callees may use this table.
  routines.push("table shared {names.last_items(if is_recursive { count } else { 2 }).join(" ")}")
  rng.shuffle(edit routines)
  assembled(routines.join("|"))
}

fn routine_name(index: Int) -> Text {
  if index == 0 { "main" } else { "r{index}" }
}

fn random_routine(edit rng: Rng, index: Int, callees: [Text], longest: Size) -> Text {
  size = rng.between(1, longest)
  var source = "routine {routine_name(index)}"
  for at in 0..size {
    label = "l{rng.below(size + 1)}"
    instruction = match (rng.below(32), rng.choice(callees)) {
      (0..=4, some(callee)) => "call {callee}"
      (5, some(callee)) => "dispatch r0 t{index}_{at}|table t{index}_{at} {callee} {callees[0]}"
      (6..=8, _) => "jz r0 {label}"
      (9..=11, _) => "jnz r0 {label}"
      (12, _) => ["ret", "halt", "jump {label}", "jump {label}"][rng.below(4)]
      (13, _) if callees.size >= 2 => "dispatch r0 shared"
      else => "nop"
    }

    source.add("|l{at}:|{instruction}")
  }

  source + "|l{size}:|ret"
}

// Routines that call each other freely, from inside loops and outside them. Any call can be
// skipped, so all of their code can run. Recursions often nest, or have several ways in.
pub fn mixed_program(edit rng: Rng) -> Image {
  count = rng.between(2, 5)
  var routines = List.filled_by(count, index => {
    "routine {routine_name(index)}|{mixed_block(edit rng, count, 2, "l{index}")}|ret"
  })

  rng.shuffle(edit routines)
  with_random_gaps(edit rng, assembled(routines.join("|")))
}

fn mixed_block(edit rng: Rng, routines: Int, depth: Int, prefix: Str) -> Text {
  var parts = List<Text>()
  for index in 0..rng.between(1, 3) {
    (label, callee) = ("{prefix}_{index}", routine_name(rng.between(1, routines - 1)))
    parts.push(match rng.below(12) {
      0..=2 if depth > 0 => {
        "{label}:|{mixed_block(edit rng, routines, depth - 1, label)}|jnz r0 {label}"
      }
      3..=8 => "jz r0 {label}|call {callee}|{label}:"
      9 => "jz r0 {label}|dispatch r0 {label}|table {label} {callee} r1|{label}:"
      else => "nop"
    })
  }

  parts.join("|")
}

// A program that always ends, since each loop and each recursion runs at most ten times. Its
// branches and dispatches go by its input, which should be zeros and ones.
pub fn counted_program(edit rng: Rng) -> Image {
  var routines = List.filled_by(4, index => {
    if rng.below(4) == 0 { return counted_recursion(edit rng, index) }
    body = counted_block(edit rng, index, 0, "l")
    "routine {routine_name(index)}|{body}|out r0 {index}|ret"
  })

  rng.shuffle(edit routines)
  with_random_gaps(edit rng, assembled(routines.join("|")))
}

// A routine that calls itself: directly, through a table, or through another routine.
fn counted_recursion(edit rng: Rng, index: Int) -> Text {
  (name, level) = (routine_name(index), "r{9 + index}")
  (call, helper) = match rng.below(3) {
    0 => ("call {name}", "")
    1 => ("set r0 0|dispatch r0 again{index}", "|table again{index} {name}")
    else => ("call again{index}", "|routine again{index}|call {name}|addi r0 1|ret")
  }

  down = counted_block(edit rng, index, 1, "down")
  up = counted_block(edit rng, index, 1, "up")
  "routine {name}|mov r0 {level}|subi r0 {[1, 2, 9][rng.below(3)]}|jz r0 out"
    + "|{down}|addi {level} 1|{call}|subi {level} 1|{up}|out:|out r0 {index}|ret{helper}"
}

fn counted_block(edit rng: Rng, routine: Int, depth: Int, prefix: Str) -> Text {
  var parts = List<Text>()
  for index in 0..rng.between(1, 3) {
    label = "{prefix}_{index}"
    counter = "r{1 + routine * 2 + depth}"
    callee = routine_name(rng.between(min(routine + 1, 3), 3))
    parts.push(match rng.below(8) {
      0 | 1 if depth < 2 => {
        body = counted_block(edit rng, routine, depth + 1, label)
        runs = [1, 2, 3, 10][rng.below(4)]
        "set {counter} {runs}|{label}:|nop|{body}|subi {counter} 1|jnz {counter} {label}"
      }
      2 if depth < 2 => {
        "in r0 0|jz r0 {label}|{counted_block(edit rng, routine, depth + 1, label)}|{label}:"
      }
      3..=5 if routine < 3 => "call {callee}"
      6 if routine < 3 =>
        "in r0 0|dispatch r0 t{routine}{label}|table t{routine}{label} {callee} r3"
      else => "addi r0 1"
    })
  }

  parts.join("|")
}

// A program that runs just as the count supposes. It has no choices to make, each loop runs ten
// times, and each routine is called from one place.
pub fn steady_program(edit rng: Rng) -> Image {
  var routines = List<Text>()
  body = steady_block(edit rng, edit routines, 0, "l")
  routines.push("routine main|{body}|halt")
  rng.shuffle(edit routines)
  with_random_gaps(edit rng, assembled(routines.join("|")))
}

// `label` is longer at each level, which limits the depth of the calls.
fn steady_block(edit rng: Rng, edit routines: List<Text>, depth: Int, label: Str) -> Text {
  var parts = List<Text>()
  for index in 0..rng.between(2, 3) {
    (inner, counter) = ("{label}{index}", "r{1 + depth}")
    parts.push(match rng.below(4) {
      0 if label.size < 4 => {
        body = steady_block(edit rng, edit routines, depth + 1, inner)
        "set {counter} 10|{inner}:|nop|{body}|subi {counter} 1|jnz {counter} {inner}"
      }
      1 | 2 if label.size < 4 => {
        body = steady_block(edit rng, edit routines, depth, inner)
        routines.push("routine {inner}|{body}|ret")
        "call {inner}"
      }
      else => "nop"
    })
  }

  parts.join("|")
}

// Any routine that's called, or main.
pub fn random_critical(edit rng: Rng, program: Image) -> Size {
  is_reached = reached(program)
  loop {
    index = rng.below(program.routines.size)
    if is_reached[program.routines[index].start] { return index }
  }
}

// Zeros and ones for port 0, which is the only one that a counted program reads.
pub fn random_input(edit rng: Rng) -> Traffic {
  Traffic { by_port: [List.filled_by(500, _ => u16(rng.below(2)))] }
}

// Mostly zeros and ones, which choose among branches and a table's entries. The rest are at edges.
fn random_value(edit rng: Rng) -> u16 {
  u16(if rng.below(8) > 0 { rng.below(2) } else { [2, 15, 16, 0x8000, 0xffff][rng.below(5)] })
}

// For the first three ports.
pub fn random_traffic(edit rng: Rng) -> Traffic {
  Traffic {
    by_port: List.filled_by(3, _ => List.filled_by(rng.below(60), _ => random_value(edit rng))),
  }
}

// A program whose path depends on its traffic, and may never end. Either it's tangled and computes
// on r0 and r1, or it's a counted program that's called over and over.
pub fn replayable_program(edit rng: Rng) -> Image {
  if rng.below(2) == 0 { return in_a_loop(counted_program(edit rng)) }

  program = in_a_loop(random_program(edit rng, 4, 12, rng.below(2) == 0))
  computing = Opcode.all.filter(each => each.registers == 2 or each.operand is :number)
  code = program.code.map(instruction => {
    if instruction.opcode != :nop { return instruction }
    opcode = if rng.below(3) == 0 { Opcode.input } else { computing[rng.below(computing.size)] }
    operand = if opcode is :input { u16(rng.below(3)) } else { random_value(edit rng) }
    Instruction { opcode, a: u8(rng.below(3) / 2), b: u8(rng.below(2)), operand }
  })

  Image.new(code, program.routines, program.tables, program.entry)
}

// Adds a new entry point, which calls the old one again whenever that returns.
fn in_a_loop(program: Image) -> Image {
  start = program.code.size
  forever: List<Instruction> = [
    Instruction { opcode: :call, operand: u16(program.entry) },
    Instruction { opcode: :jump, operand: u16(start) },
  ]

  routine = Routine { name: "forever", start, size: 2 }
  Image.new(program.code + forever, program.routines + [routine], program.tables, start)
}

// All that a replay takes.
pub data ReplayCase { program: Image, shape: Shape, critical: Size, workload: Workload }

pub fn ReplayCase.random(edit rng: Rng) -> ReplayCase {
  program = replayable_program(edit rng)
  workload = Workload { traffic: random_traffic(edit rng), steps: rng.between(1, 600) }
  (shape, critical) = (random_shape(edit rng), random_critical(edit rng, program))
  ReplayCase { program, shape, critical, workload }
}

pub fn ReplayCase.question(self) -> Question {
  Question { shape: @shape, critical: @critical, workload: @workload }
}
