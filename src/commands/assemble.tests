// `assemble`: what it writes, and how it reports a mistake.
import server/scenarios { CommandResult, read_file, read_file_bytes, run_command, write_file }
import ../assembler
import ../image_file
import ../main { refused, source, with_tool }

test "assemble writes an image" with scenarios {
  with_tool(() => {
    expect read_file_bytes("a.img") == image_file.encode(assembler.assemble(source))
  })
}

test "assemble writes nothing after a mistake, and never over its source" with scenarios {
  with_tool(() => {
    write_file("b.s", "routine main\nfly\n")
    expect run_command("assemble b.s -o b.img") == refused("b.s: line 2: fly isn't an instruction")
    expect read_file("b.img") is none
    expect run_command("assemble a.s -o ./a.s") == refused("--out is the input file")
    expect run_command("assemble x -o b.img")
      == CommandResult { exit_code: 2, stderr: "icache: \"x\": no such file or folder\n" }
  })
}

test "a mistake's line is counted through any mix of line endings" with scenarios {
  with_tool(() => {
    write_file("b.s", "routine main\r\n  nop ; wait\r\r  jump nowhere\n  halt\n")
    expect run_command("assemble b.s -o b.img")
      == refused("b.s: line 4: this routine has no label named nowhere")
  })
}
