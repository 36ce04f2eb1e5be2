// These tests run the real main on a simulated machine.
import server/scenarios { CommandResult, read_file, read_file_bytes, run_command, write_file }

// A loop that calls two routines. With 4 slots of 8 bytes, they compete for one of them.
const source = """
  routine main
  again:
    call decode
    call check
    jnz r1, again
    halt
  routine decode
    in r1, 0
    ret
  routine unused
    nop
    nop
    nop
    nop
    nop
    ret
  routine check
    out r1, 0
    ret
  """

// Runs a test's commands on a machine that has the source above, and its image.
fn with_tool(scene: fn()) {
  scenarios.run(main, autostart: false, files: [("a.s", source)], () => {
    expect run_command("assemble a.s -o a.img") == CommandResult {}
    scene()
  })
}

fn refused(message: Str) -> CommandResult {
  CommandResult { exit_code: 1, stderr: "icache: {message}\n" }
}

test "assemble writes an image" with scenarios {
  with_tool(() => {
    expect read_file_bytes("a.img") == image_file.encode(assembler.assemble(source))
  })
}

test "assemble writes nothing after a mistake, and never over its source" with scenarios {
  with_tool(() => {
    write_file("b.s", "routine main\nfly\n")
    expect run_command("assemble b.s -o b.img") == refused("b.s: line 2: fly isn't an instruction")
    expect read_file("b.img") is none
    expect run_command("assemble a.s -o ./a.s") == refused("--out is the input file")
    expect run_command("assemble x -o b.img")
      == CommandResult { exit_code: 2, stderr: "icache: \"x\": no such file or folder\n" }
  })
}

// The result of a run that succeeds, and prints these lines.
fn printed(lines: Str) -> CommandResult { CommandResult { stdout: "{lines}\n" } }

const shape = "--slots 4 --line-size 8"

test "analyze counts each routine's verdicts, and names the conflicts" with scenarios {
  with_tool(() => {
    expect run_command("analyze a.img {shape}") == printed("""
      routine  address  certain hit  certain miss  unknown  never fetched
      main     0x00000            2             0        2              0
      decode   0x00010            1             1        0              0
      unused   0x00018            0             0        0              6
      check    0x00030            1             1        0              0
      total                       4             2        2              6

      Critical path: main
      Weighted possible misses: 22

      weight  conflict
          18  decode and check evict each other
      """)
  })
}

test "analyze lists each instruction" with scenarios {
  with_tool(() => {
    expect run_command("analyze a.img {shape} --listing").stdout.starts_with("""
      address  place      slot  instruction   fetch
      0x00000  main          0  call decode   unknown
      0x00004  main+4        0  call check    certain hit
      0x00008  main+8        1  jnz r1, main  unknown
      0x0000c  main+12       1  halt          certain hit
      0x00010  decode        2  in r1, 0      certain miss
      0x00014  decode+4      2  ret           certain hit
      0x00018  unused        3  nop           never fetched
      """)
  })
}

test "state shows what must and may be cached" with scenarios {
  with_tool(() => {
    expect run_command("state a.img {each("decode", "main+16", "0x10")} {shape}") == printed("""
      Before the fetch of 0x00010 (decode):
      slot  cached  line     routines
         0  must    0x00000  main
         1  may     0x00008  main
         2  may     0x00030  check
      """)
  })
}

test "state at a place that's never fetched, or isn't an instruction" with scenarios {
  with_tool(() => {
    expect run_command("state a.img unused {shape}")
      == printed("0x00018 (unused) is never fetched.")
    for place in ["nowhere", "2", "check+8", "main+", "main+4+4", "check+9223372036854775807"] {
      expect run_command("state a.img {place} {shape}")
        == refused("there's no instruction at {place}")
    }
  })
}

test "a damaged image or an impossible cache is refused" with scenarios {
  with_tool(() => {
    expect run_command("analyze a.s {shape}") == refused("a.s: it isn't a Lark image")
    for wrong in ["--slots 0 --line-size 8", "--slots 4 --line-size 6", "--slots 4"] {
      expect run_command("analyze a.img {wrong}").exit_code == 2
    }
  })
}

test "the critical path is a routine that's called" with scenarios {
  with_tool(() => {
    expect run_command("analyze a.img {shape} --critical check").stdout.ends_with("""
      Critical path: check (10 runs)
      Weighted possible misses: 10

      weight  conflict
           9  decode evicts check

      """)
    expect run_command("analyze a.img {shape} --critical x")
      == refused("there's no routine named x")
    expect run_command("analyze a.img {shape} --critical unused")
      == refused("the critical routine is never called")
  })
}

test "only the heaviest conflicts are named" with scenarios {
  with_tool(() => {
    expect run_command("analyze a.img --slots 2 --line-size 8 --top 2").stdout.ends_with("""
      weight  conflict
          19  main and decode evict each other
          19  main and check evict each other

      """)
    expect run_command("analyze a.img --slots 1 --line-size 8 --top 1").stdout.ends_with("""
      weight  conflict
          19  main and decode evict each other
              and 2 more

      """)
  })
}

test "a huge --top or --tries is as good as no limit" with scenarios {
  with_tool(() => {
    huge = each("111111111111111111", "9223372036854775807")
    analyze = "analyze a.img --slots 1 --line-size 8"
    expect run_command("{analyze} --top {huge}") == run_command(analyze)

    pad = "pad a.img -o b.img {shape} --allowance 64"
    expect run_command("{pad} --top {huge} --tries {huge}") == run_command(pad)
  })
}

test "pad writes a layout without the conflict" with scenarios {
  with_tool(() => {
    expect run_command("pad a.img -o b.img {shape} --allowance 64") == printed("""
      gap  before  final address  misses left
        8  check   0x00038                  4
      No further gap was found that helps.

                                before  after
      weighted possible misses      22      4
      conflicts                      1      0
      bytes of padding               0      8

      No routines evict each other on the critical path.
      """)
    expect run_command("analyze b.img {shape} --listing").stdout
      .contains("0x00038  check         3  out r1, 0     unknown")
  })
}

test "pad writes the same image if the allowance is a byte short" with scenarios {
  with_tool(() => {
    expect run_command("pad a.img -o b.img {shape} --allowance 7") == printed("""
      The layout is unchanged.
      There's no room for another line of padding.

                                before  after
      weighted possible misses      22     22
      conflicts                      1      1
      bytes of padding               0      0

      weight  conflict
          18  decode and check evict each other
      """)
    expect read_file_bytes("b.img") == read_file_bytes("a.img")
  })
}

test "pad refuses an image that's over the allowance, and never writes over its input"
    with scenarios {
  with_tool(() => {
    expect run_command("pad a.img -o b.img {shape} --allowance 8").exit_code == 0
    expect run_command("pad b.img -o c.img {shape} --allowance 7")
      == refused("the image's 8 bytes of padding are already over the allowance")
    expect read_file("c.img") is none
    expect run_command("pad a.img -o a.img {shape} --allowance 8")
      == refused("--out is the input file")
    expect run_command("pad a.img -o c.img {shape} --allowance=-8").exit_code == 2
  })
}

test "a crash never leaves half an image" with scenarios {
  with_tool(() => {
    write_file("b.img", "an earlier image")
    scenarios.check_all_or_nothing("pad a.img -o b.img {shape} --allowance 8")
  })
}

// A routine of this many words, which does nothing.
fn idle(name: Str, words: Size) -> Text { "routine {name}|{"nop|".repeat(words - 1)}ret" }

// Makes NAME.img from routines that are written with `|` between their lines.
fn make_image(name: Str, routines: [Text]) {
  write_file("{name}.s", routines.join("|").replace("|", "\n"))
  expect run_command("assemble {name}.s -o {name}.img") == CommandResult {}
}

test "rivals that a handler calls once a frame are named, and moved apart" with scenarios {
  with_tool(() => {
    make_image("frame", [
      "routine main|nop|nop|next:|call handler|jump next",
      "routine handler|call decode|call check|nop|ret",
      idle("decode", 4),
      idle("spare", 12),
      idle("check", 4),
    ])

    question = "frame.img --slots 4 --line-size 16 --critical handler"
    expect run_command("analyze {question}") == printed("""
      routine  address  certain hit  certain miss  unknown  never fetched
      main     0x00000            3             1        0              0
      handler  0x00010            3             0        1              0
      decode   0x00020            3             1        0              0
      spare    0x00030            0             0        0             12
      check    0x00060            3             1        0              0
      total                      12             3        1             12

      Critical path: handler (10 runs)
      Weighted possible misses: 21

      weight  conflict
          18  decode and check evict each other
      """)
    expect run_command("pad {question} --allowance 64 -o padded.img") == printed("""
      gap  before  final address  misses left
       16  check   0x00070                  3
      No further gap was found that helps.

                                before  after
      weighted possible misses      21      3
      conflicts                      1      0
      bytes of padding               0     16

      No routines evict each other on the critical path.
      """)
  })
}

test "a routine that evicts the handler between frames is named, and moved" with scenarios {
  with_tool(() => {
    make_image("between", [
      "routine main|call setup|next:|call handler|call log|jnz r0, next|call finish|nop|nop|halt",
      idle("handler", 12),
      idle("spare", 12),
      idle("setup", 4),
      idle("finish", 4),
      idle("log", 4),
    ])

    question = "between.img --slots 6 --line-size 16 --critical handler"
    expect run_command("analyze {question}") == printed("""
      routine  address  certain hit  certain miss  unknown  never fetched
      main     0x00000            6             2        0              0
      handler  0x00020            9             1        2              0
      spare    0x00050            0             0        0             12
      setup    0x00080            3             1        0              0
      finish   0x00090            3             1        0              0
      log      0x000a0            3             1        0              0
      total                      24             6        2             12

      Critical path: handler (10 runs)
      Weighted possible misses: 12

      weight  conflict
           9  log evicts handler
      """)
    expect run_command("pad {question} --allowance 64 -o padded.img") == printed("""
      gap  before  final address  misses left
       16  log     0x000b0                  3
      No further gap was found that helps.

                                before  after
      weighted possible misses      12      3
      conflicts                      1      0
      bytes of padding               0     16

      No routines evict each other on the critical path.
      """)
  })
}

test "a critical routine that doesn't repeat is weighed for one run" with scenarios {
  with_tool(() => {
    make_image("once", ["routine main|call f|top:|call g|jump top", idle("f", 1), idle("g", 1)])
    expect run_command("analyze once.img --slots 1 --line-size 4 --critical f").stdout.ends_with("""
      Critical path: f
      Weighted possible misses: 1

      No routines evict each other on the critical path.

      """)
  })
}

test "a routine that runs once isn't blamed like the busy one in its line" with scenarios {
  with_tool(() => {
    make_image("shared", [
      "routine main|call setup|again:|call decode|call check|jump again",
      idle("setup", 1),
      idle("decode", 3),
      idle("spare", 12),
      idle("check", 1),
    ])

    expect run_command("analyze shared.img --slots 4 --line-size 16") == printed("""
      routine  address  certain hit  certain miss  unknown  never fetched
      main     0x00000            3             1        0              0
      setup    0x00010            0             1        0              0
      decode   0x00014            2             0        1              0
      spare    0x00020            0             0        0             12
      check    0x00050            0             1        0              0
      total                       5             3        1             12

      Critical path: main
      Weighted possible misses: 22

      weight  conflict
          19  decode and check evict each other
           1  check evicts setup
      """)
  })
}
