// These tests run the real main on a simulated machine.
import server/scenarios { CommandResult, read_file, read_file_bytes, run_command, write_file }

// A loop that calls two routines. With 4 slots of 8 bytes, they compete for one of them.
const source = """
  routine main
  again:
    call decode
    call check
    jnz r1, again
    halt
  routine decode
    in r1, 0
    ret
  routine unused
    nop
    nop
    nop
    nop
    nop
    ret
  routine check
    out r1, 0
    ret
  """

// Runs a test's commands on a machine that has the source above, and its image.
fn with_tool(scene: fn()) {
  scenarios.run(main, autostart: false, files: [("a.s", source)], () => {
    expect run_command("assemble a.s -o a.img") == CommandResult {}
    scene()
  })
}

fn refused(message: Str) -> CommandResult {
  CommandResult { exit_code: 1, stderr: "icache: {message}\n" }
}

test "assemble writes an image" with scenarios {
  with_tool(() => {
    expect read_file_bytes("a.img") == image_file.encode(assembler.assemble(source))
  })
}

test "assemble writes nothing after a mistake, and never over its source" with scenarios {
  with_tool(() => {
    write_file("b.s", "routine main\nfly\n")
    expect run_command("assemble b.s -o b.img") == refused("b.s: line 2: fly isn't an instruction")
    expect read_file("b.img") is none
    expect run_command("assemble a.s -o ./a.s") == refused("--out is the input file")
    expect run_command("assemble x -o b.img")
      == CommandResult { exit_code: 2, stderr: "icache: \"x\": no such file or folder\n" }
  })
}
