import random { Rng }
import ./assembler
import ./batch { Shape }
import ./image { Image }

// Assembles a program that's written with `|` between its lines.
pub fn assembled(source: Str) -> Image { assembler.assemble(source.replace("|", "\n")) }

// Small enough for lines to conflict. With one word in a line, a program can need several batches.
pub fn random_shape(edit rng: Rng) -> Shape {
  Shape { slots: rng.between(1, 8), line_words: 1 << rng.below(3) }
}

// Routines r0, r1 and so on, in any order and with jumps anywhere. The first is named main. Unless
// it's recursive, a routine only calls those with higher numbers.
pub fn random_program(edit rng: Rng, count: Size, longest: Size, is_recursive: Bool) -> Image {
  var routines = List.filled_by(count, index => {
    callees = List.filled_by(count, each => routine_name(each))
    random_routine(edit rng, index, callees[if is_recursive { 0 } else { index + 1 }..], longest)
  })

  rng.shuffle(edit routines)
  assembled(routines.join("|"))
}

fn routine_name(index: Int) -> Text {
  if index == 0 { "main" } else { "r{index}" }
}

fn random_routine(edit rng: Rng, index: Int, callees: [Text], longest: Size) -> Text {
  size = rng.between(1, longest)
  var source = "routine {routine_name(index)}"
  for at in 0..size {
    label = "l{rng.below(size + 1)}"
    instruction = match (rng.below(32), rng.choice(callees)) {
      (0..=4, some(callee)) => "call {callee}"
      (5, some(callee)) => "dispatch r0 t{index}_{at}|table t{index}_{at} {callee} {callees[0]}"
      (6..=8, _) => "jz r0 {label}"
      (9..=11, _) => "jnz r0 {label}"
      (12, _) => ["ret", "halt", "jump {label}", "jump {label}"][rng.below(4)]
      else => "nop"
    }

    source.add("|l{at}:|{instruction}")
  }

  source + "|l{size}:|ret"
}
