// These tests run the real main on a simulated machine, as do those in commands/.
import server/scenarios { CommandResult, read_file, read_file_bytes, run_command, write_file }
import ./helpers { idle }

// A loop that calls two routines. With 4 slots of 8 bytes, they compete for one of them.
const source = """
  routine main
  again:
    call decode
    call check
    jnz r1, again
    halt
  routine decode
    in r1, 0
    ret
  routine unused
    nop
    nop
    nop
    nop
    nop
    ret
  routine check
    out r1, 0
    ret
  """

pub const shape = "--slots 4 --line-size 8"

// Runs a test's commands on a machine that has the source above, and its image.
pub fn with_tool(scene: fn()) {
  scenarios.run(main, autostart: false, files: [("a.s", source)], () => {
    expect run_command("assemble a.s -o a.img") == CommandResult {}
    scene()
  })
}

// Makes NAME.img from routines that are written with `|` between their lines.
pub fn make_image(name: Str, routines: [Text]) {
  write_file("{name}.s", routines.join("|").replace("|", "\n"))
  expect run_command("assemble {name}.s -o {name}.img") == CommandResult {}
}

// The result of a run that succeeds, and prints these lines.
pub fn printed(lines: Str) -> CommandResult { CommandResult { stdout: "{lines}\n" } }

pub fn refused(message: Str) -> CommandResult {
  CommandResult { exit_code: 1, stderr: "icache: {message}\n" }
}

// Adds a loop that calls three routines, which all share one of 8 slots of 8 bytes.
fn with_three_rivals(scene: fn()) {
  with_tool(() => {
    make_image("three", [
      "routine main|nop|again:|call decode|call check|call send|jnz r1, again|halt",
      idle("decode", 2),
      idle("spare1", 14),
      idle("check", 2),
      idle("spare2", 14),
      idle("send", 2),
    ])

    scene()
  })
}

// Adds a program that handles a feed, and a day of traffic for it.
pub fn with_feed(scene: fn()) {
  with_tool(() => {
    make_image("feed", [
      "table kinds quote trade reset",
      "routine main|next:|in r1, 0|call handler|call log|jump next",
      "routine handler|dispatch r1, kinds|call check|nop|ret",
      idle("quote", 4),
      "routine trade|in r2, 1|leg:|subi r2, 1|jnz r2, leg|ret",
      idle("reset", 4),
      "routine log|out r1, 4|nop|nop|ret",
      idle("spare", 8),
      idle("check", 4),
    ])

    write_file(
      "day.txt",
      """
        ; three quotes, a trade with two legs, and a quote
        0 0 0 0
        1 0x2

        0 1 0 ; port 0 goes on
        """,
    )
    scene()
  })
}

pub const feed = "feed.img --slots 6 --line-size 16 --critical handler"

const link_source: [u8] = embed "../examples/link.s"
const link_traffic: [u8] = embed "../examples/link.traffic"

// Adds the radio link's image, and its traffic.
pub fn with_link(scene: fn()) {
  with_tool(() => {
    write_file("link.s", link_source)
    write_file("link.traffic", link_traffic)
    expect run_command("assemble link.s -o link.img") == CommandResult {}
    scene()
  })
}

pub const link = "link.img --slots 16 --critical handle_frame"

test "assemble writes an image" with scenarios {
  with_tool(() => {
    expect read_file_bytes("a.img") == image_file.encode(assembler.assemble(source))
  })
}

test "assemble writes nothing after a mistake, and never over its source" with scenarios {
  with_tool(() => {
    write_file("b.s", "routine main\nfly\n")
    expect run_command("assemble b.s -o b.img") == refused("b.s: line 2: fly isn't an instruction")
    expect read_file("b.img") is none
    expect run_command("assemble a.s -o ./a.s") == refused("--out is the input file")
    expect run_command("assemble x -o b.img")
      == CommandResult { exit_code: 2, stderr: "icache: \"x\": no such file or folder\n" }
  })
}

test "analyze counts each routine's verdicts, and names the conflicts" with scenarios {
  with_tool(() => {
    expect run_command("analyze a.img {shape}") == printed("""
      routine  address  certain hit  certain miss  unknown  never fetched
      main     0x00000            2             0        2              0
      decode   0x00010            1             1        0              0
      unused   0x00018            0             0        0              6
      check    0x00030            1             1        0              0
      total                       4             2        2              6

      Critical path: main
      Weighted possible misses: 22

      weight  conflict
          18  decode and check evict each other
      """)
  })
}

test "analyze lists each instruction" with scenarios {
  with_tool(() => {
    expect run_command("analyze a.img {shape} --listing").stdout.starts_with("""
      address  place      slot  instruction   fetch
      0x00000  main          0  call decode   unknown
      0x00004  main+4        0  call check    certain hit
      0x00008  main+8        1  jnz r1, main  unknown
      0x0000c  main+12       1  halt          certain hit
      0x00010  decode        2  in r1, 0      certain miss
      0x00014  decode+4      2  ret           certain hit
      0x00018  unused        3  nop           never fetched
      """)
  })
}

test "state shows what must and may be cached" with scenarios {
  with_tool(() => {
    expect run_command("state a.img {each("decode", "main+16", "0x10")} {shape}") == printed("""
      Before the fetch of 0x00010 (decode):
      slot  cached  line     routines
         0  must    0x00000  main
         1  may     0x00008  main
         2  may     0x00030  check
      """)
  })
}

test "state at a place that's never fetched, or isn't an instruction" with scenarios {
  with_tool(() => {
    expect run_command("state a.img unused {shape}")
      == printed("0x00018 (unused) is never fetched.")
    for place in ["nowhere", "2", "check+8", "main+", "main+4+4", "check+9223372036854775807"] {
      expect run_command("state a.img {place} {shape}")
        == refused("there's no instruction at {place}")
    }
  })
}

test "a damaged image or an impossible cache is refused" with scenarios {
  with_tool(() => {
    expect run_command("analyze a.s {shape}") == refused("a.s: it isn't a Lark image")
    for wrong in ["--slots 0 --line-size 8", "--slots 4 --line-size 6", "--slots 4"] {
      expect run_command("analyze a.img {wrong}").exit_code == 2
    }
  })
}

test "only the heaviest conflicts are named" with scenarios {
  with_tool(() => {
    expect run_command("analyze a.img --slots 2 --line-size 8 --top 2").stdout.ends_with("""
      weight  conflict
          19  main and decode evict each other
          19  main and check evict each other

      """)
    expect run_command("analyze a.img --slots 1 --line-size 8 --top 1").stdout.ends_with("""
      weight  conflict
          19  main and decode evict each other
              and 2 more

      """)
  })
}

test "a huge --top or --tries is as good as no limit" with scenarios {
  with_tool(() => {
    huge = each("111111111111111111", "9223372036854775807")
    analyze = "analyze a.img --slots 1 --line-size 8"
    expect run_command("{analyze} --top {huge}") == run_command(analyze)

    pad = "pad a.img -o b.img {shape} --allowance 64"
    expect run_command("{pad} --top {huge} --tries {huge}") == run_command(pad)
  })
}

test "pad writes a layout without the conflict" with scenarios {
  with_tool(() => {
    expect run_command("pad a.img -o b.img {shape} --allowance 64") == printed("""
      gap  before  final address  misses left
        8  check   0x00038                  4
      No further gap was found that helps.

                                before  after
      weighted possible misses      22      4
      conflicts                      1      0
      bytes of padding               0      8

      No routines evict each other on the critical path.
      """)
    expect run_command("analyze b.img {shape} --listing").stdout
      .contains("0x00038  check         3  out r1, 0     unknown")
  })
}

test "pad writes the same image if the allowance is a byte short" with scenarios {
  with_tool(() => {
    expect run_command("pad a.img -o b.img {shape} --allowance 7") == printed("""
      The layout is unchanged.
      There's no room for another line of padding.

                                before  after
      weighted possible misses      22     22
      conflicts                      1      1
      bytes of padding               0      0

      weight  conflict
          18  decode and check evict each other
      """)
    expect read_file_bytes("b.img") == read_file_bytes("a.img")
  })
}

test "pad refuses an image that's over the allowance, and never writes over its input"
    with scenarios {
  with_tool(() => {
    expect run_command("pad a.img -o b.img {shape} --allowance 8").exit_code == 0
    expect run_command("pad b.img -o c.img {shape} --allowance 7")
      == refused("the image's 8 bytes of padding are already over the allowance")
    expect read_file("c.img") is none
    expect run_command("pad a.img -o a.img {shape} --allowance 8")
      == refused("--out is the input file")
    expect run_command("pad a.img -o c.img {shape} --allowance=-8").exit_code == 2
  })
}

test "a crash never leaves half an image" with scenarios {
  with_tool(() => {
    write_file("b.img", "an earlier image")
    scenarios.check_all_or_nothing("pad a.img -o b.img {shape} --allowance 8")
  })
}

test "a move that would bring a gap to the cache's size has that much taken off" with scenarios {
  with_link(() => {
    options = "--line-size 4 --traffic link.traffic --allowance 512 --page 64"
    expect run_command("pad {link} {options} -o small.img") == printed("""
      Replayed 25,561 fetches, until port 0 ran out.

      gap  before        final address  misses left
       36  descramble    0x00090             18,032
        4  on_heartbeat  0x000c4             17,765
       56  on_trade      0x0015c             17,763
       12  handle_frame  0x00018             17,761
        4  on_heartbeat  0x000c4             17,754
       60  on_quote      0x00104             17,753
        8  on_heartbeat  0x000c4             17,747
       -8  on_quote      0x00104             17,744
        4  on_heartbeat  0x000c4             17,737
       -4  on_quote      0x00104             17,736
      No further gap was found that helps.
      Filled 32 bytes to make 9 pages.

                                before   after
      weighted possible misses  23,469  17,736
      misses in the worst run       84      68
      conflicts                     18      20
      bytes of padding               0     204

      weight  conflict
       5,816  descramble and checksum evict each other
       4,096  handle_frame and checksum evict each other
       2,596  handle_frame and descramble evict each other
       2,445  handle_frame and on_quote evict each other
         791  descramble and on_quote evict each other
         538  main evicts on_quote
         530  on_quote and checksum evict each other
         345  handle_frame evicts itself
         326  handle_frame and on_trade evict each other
          84  on_trade evicts descramble
              and 10 more
      """)
  })
}

test "state shows only the last rival that a loop called" with scenarios {
  with_three_rivals(() => {
    expect run_command("state three.img decode --slots 8 --line-size 8") == printed("""
      Before the fetch of 0x00018 (decode):
      slot  cached  line     routines
         0  must    0x00000  main
         1  may     0x00008  main
         2  may     0x00010  main
         3  may     0x00098  send
      """)
    expect run_command("state three.img 0x24 --slots 8 --line-size 8")
      == printed("0x00024 (spare1+4) is never fetched.")
  })
}

test "pad says when it ran out of tries" with scenarios {
  with_three_rivals(() => {
    command = "pad three.img --slots 8 --line-size 8 --allowance 64 --tries 1 -o hurried.img"
    expect run_command(command) == printed("""
      gap  before  final address  misses left
        8  check   0x00060                 24
      The search ran out of tries. It may find more with a larger --tries.

                                before  after
      weighted possible misses      33     24
      conflicts                      3      1
      bytes of padding               0      8

      weight  conflict
          18  check and send evict each other
      """)
  })
}

test "a mistake's line is counted through any mix of line endings" with scenarios {
  with_tool(() => {
    write_file("b.s", "routine main\r\n  nop ; wait\r\r  jump nowhere\n  halt\n")
    expect run_command("assemble b.s -o b.img")
      == refused("b.s: line 4: this routine has no label named nowhere")
  })
}
