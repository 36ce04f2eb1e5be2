import random
import ./emulator { one_word_cache }
import ./helpers { assembled, random_traffic, replayable_program }

// Runs main until it stops. Returns why, and what's then in r0.
fn outcome(body: Str, capture: Str = "") -> (Stop, u16) {
  (program, traffic) = (assembled("routine main|{body}|halt"), Traffic.parse(capture))
  var machine = Machine.new(program, traffic)
  loop {
    if machine.step() is some(stop) { return (stop, machine.registers[0]) }
  }
}

fn computed(body: Str) -> u16 { outcome(body).1 }

test computed {
  "or r0 r15|load r1 r0 65535|or r0 r1"              => 0
  "set r0 65535|addi r0 3"                           => 2
  "subi r0 1"                                        => 65535
  "set r0 0x8001|add r0 r0"                          => 2
  "set r0 1|set r1 3|sub r0 r1"                      => 65534
  "set r0 3|shl r0 15"                               => 0x8000
  "set r0 0xffff|shr r0 15"                          => 1
  "set r0 0xffff|shl r0 16"                          => 0
  "set r0 0xffff|shr r0 16"                          => 0
  "set r0 0xffff|shr r0 65535"                       => 0
  "set r0 12|set r1 10|and r0 r1"                    => 8
  "set r0 12|set r1 10|or r0 r1"                     => 14
  "set r0 12|set r1 10|xor r0 r1"                    => 6
  "set r1 7|mov r0 r1|out r0 0"                      => 7
  "set r1 9|set r2 65535|store r1 r2 3|load r0 r3 2" => 9
  "set r1 9|store r1 r3 2|set r2 65535|load r0 r2 3" => 9
  "set r1 3|top:|addi r0 2|subi r1 1|jnz r1 top"     => 6
  "jz r1 over|addi r0 1|over:|jump end|addi r0 2|end:" => 0
  "call f|addi r0 1|halt|routine f|set r0 4|ret"     => 5
}

test "each port delivers its own values, until it has none left" {
  capture = "1 10\n3 20\n1 30"
  expect outcome("in r0 3|in r1 1|sub r0 r1|in r1 1|add r0 r1", capture) == (:halted, 40)
  expect outcome("top:|in r0 1|jump top", capture) == (:starved(1), 30)

  port: u16 = each(0, 2, 4, 65535)
  expect outcome("in r0 {port}", capture) == (:starved(port), 0)
}

test "a ret with nothing to return to halts, and so does a dispatch with no entry" {
  expect outcome("ret|set r0 1") == (:halted, 0)
  tail = "dispatch r1 t|addi r0 1|halt|table t main f|routine f|set r0 4|ret"
  expect outcome("set r1 1|{tail}") == (:halted, 5)
  expect outcome("set r1 2|{tail}") == (:halted, 0)
}

test "it fetches and writes just what the emulator does" (seed: u64) {
  set_time_limit(120s)
  var rng = random.new(seed)
  (program, traffic) = (replayable_program(edit rng), random_traffic(edit rng))
  expected = emulator.run_at_most(program, one_word_cache, traffic, steps: 500)

  var machine = Machine.new(program, traffic), output = List<(u16, u16)>(), stop: Stop? = none
  for address in expected.path() {
    expect stop is none and machine.address == address
    instruction = program.code[address]
    if instruction.opcode is :output {
      output.push((instruction.operand, machine.registers[instruction.a]))
    }

    stop = machine.step()
  }

  expect output == expected.output
  expect expected.ending == match stop {
    some(:halted) => :halted
    some(:starved(port)) => :starved(port)
    none => :out_of_steps
  }
}
