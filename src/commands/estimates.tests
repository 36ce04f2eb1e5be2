// How `analyze` and `pad` weigh the critical path without traffic: its runs, and its recursions.
import server/scenarios { run_command, write_file }
import ../helpers { idle }
import ../main { make_image, printed, refused, shape, with_tool }

// Adds a program with two recursions. `walk` has a loop just after its recursive call, and
// `handler` has loops around a helper whose recursive call is never made.
fn with_nested(scene: fn()) {
  with_tool(() => {
    make_image("nested", [
      "routine main|set r9, 10|frame:|call handler|call walk|subi r9, 1|jnz r9, frame|halt",
      "routine walk|in r0, 0|jz r0, words|call walk|words:|in r0, 0|jnz r0, words|ret",
      "routine handler|call read|set r1, 10|a:|set r2, 10|b:|set r3, 10|c:",
      "call read|call decode|call check",
      "subi r3, 1|jnz r3, c|subi r2, 1|jnz r2, b|subi r1, 1|jnz r1, a",
      "set r1, 10|d:|set r2, 10|e:|call format|call send",
      "subi r2, 1|jnz r2, e|subi r1, 1|jnz r1, d|call read|ret",
      "routine read|jz r0, ok|call handler|ok:|ret",
      idle("spare1", 6),
      idle("decode", 4),
      idle("spare2", 4),
      idle("format", 4),
      idle("spare3", 52),
      idle("check", 4),
      idle("spare4", 4),
      idle("send", 4),
    ])

    scene()
  })
}

test "the critical path is a routine that's called" with scenarios {
  with_tool(() => {
    expect run_command("analyze a.img {shape} --critical check").stdout.ends_with("""
      Critical path: check (10 runs)
      Weighted possible misses: 10

      weight  conflict
           9  decode evicts check

      """)
    expect run_command("analyze a.img {shape} --critical x")
      == refused("there's no routine named x")
    expect run_command("analyze a.img {shape} --critical unused")
      == refused("the critical routine is never called")
  })
}

test "a critical routine that doesn't repeat is weighed for one run" with scenarios {
  with_tool(() => {
    make_image("once", ["routine main|call f|top:|call g|jump top", idle("f", 1), idle("g", 1)])
    expect run_command("analyze once.img --slots 1 --line-size 4 --critical f").stdout.ends_with("""
      Critical path: f
      Weighted possible misses: 1

      No routines evict each other on the critical path.

      """)
  })
}

test "rivals that a handler calls once a frame are named, and moved apart" with scenarios {
  with_tool(() => {
    make_image("frame", [
      "routine main|nop|nop|next:|call handler|jump next",
      "routine handler|call decode|call check|nop|ret",
      idle("decode", 4),
      idle("spare", 12),
      idle("check", 4),
    ])

    question = "frame.img --slots 4 --line-size 16 --critical handler"
    expect run_command("analyze {question}") == printed("""
      routine  address  certain hit  certain miss  unknown  never fetched
      main     0x00000            3             1        0              0
      handler  0x00010            3             0        1              0
      decode   0x00020            3             1        0              0
      spare    0x00030            0             0        0             12
      check    0x00060            3             1        0              0
      total                      12             3        1             12

      Critical path: handler (10 runs)
      Weighted possible misses: 21

      weight  conflict
          18  decode and check evict each other
      """)
    expect run_command("pad {question} --allowance 64 -o padded.img") == printed("""
      gap  before  final address  misses left
       16  check   0x00070                  3
      No further gap was found that helps.

                                before  after
      weighted possible misses      21      3
      conflicts                      1      0
      bytes of padding               0     16

      No routines evict each other on the critical path.
      """)
  })
}

test "a routine that evicts the handler between frames is named, and moved" with scenarios {
  with_tool(() => {
    make_image("between", [
      "routine main|call setup|next:|call handler|call log|jnz r0, next|call finish|nop|nop|halt",
      idle("handler", 12),
      idle("spare", 12),
      idle("setup", 4),
      idle("finish", 4),
      idle("log", 4),
    ])

    question = "between.img --slots 6 --line-size 16 --critical handler"
    expect run_command("analyze {question}") == printed("""
      routine  address  certain hit  certain miss  unknown  never fetched
      main     0x00000            6             2        0              0
      handler  0x00020            9             1        2              0
      spare    0x00050            0             0        0             12
      setup    0x00080            3             1        0              0
      finish   0x00090            3             1        0              0
      log      0x000a0            3             1        0              0
      total                      24             6        2             12

      Critical path: handler (10 runs)
      Weighted possible misses: 12

      weight  conflict
           9  log evicts handler
      """)
    expect run_command("pad {question} --allowance 64 -o padded.img") == printed("""
      gap  before  final address  misses left
       16  log     0x000b0                  3
      No further gap was found that helps.

                                before  after
      weighted possible misses      12      3
      conflicts                      1      0
      bytes of padding               0     16

      No routines evict each other on the critical path.
      """)
  })
}

test "a routine that runs once isn't blamed like the busy one in its line" with scenarios {
  with_tool(() => {
    make_image("shared", [
      "routine main|call setup|again:|call decode|call check|jump again",
      idle("setup", 1),
      idle("decode", 3),
      idle("spare", 12),
      idle("check", 1),
    ])

    expect run_command("analyze shared.img --slots 4 --line-size 16") == printed("""
      routine  address  certain hit  certain miss  unknown  never fetched
      main     0x00000            3             1        0              0
      setup    0x00010            0             1        0              0
      decode   0x00014            2             0        1              0
      spare    0x00020            0             0        0             12
      check    0x00050            0             1        0              0
      total                       5             3        1             12

      Critical path: main
      Weighted possible misses: 22

      weight  conflict
          19  decode and check evict each other
           1  check evicts setup
      """)
  })
}

test "a loop just after a recursive call is weighed inside the recursion" with scenarios {
  with_nested(() => {
    result = run_command("analyze nested.img --slots 1 --line-size 4 --critical walk")
    expect result.stdout.ends_with("""
      Critical path: walk (10 runs)
      Weighted possible misses: 2,400

      weight  conflict
       2,593  walk evicts itself
          10  main evicts walk

      """)
  })
}

test "a recursive call doesn't change how a routine's loops nest" with scenarios {
  with_nested(() => {
    result = run_command("analyze nested.img --slots 1 --line-size 4 --critical handler --top 12")
    expect result == printed("""
      routine  address  certain hit  certain miss  unknown  never fetched
      main     0x00000            0             6        0              0
      walk     0x00018            0             6        0              0
      handler  0x00030            0            23        0              0
      read     0x0008c            0             3        0              0
      spare1   0x00098            0             0        0              6
      decode   0x000b0            0             4        0              0
      spare2   0x000c0            0             0        0              4
      format   0x000d0            0             4        0              0
      spare3   0x000e0            0             0        0             52
      check    0x001b0            0             4        0              0
      spare4   0x001c0            0             0        0              4
      send     0x001d0            0             4        0              0
      total                       0            54        0             66

      Critical path: handler (10 runs)
      Weighted possible misses: 1,757,100

       weight  conflict
      299,997  decode evicts itself
      299,997  check evicts itself
      268,385  handler evicts itself
      200,596  handler and read evict each other
      200,398  read evicts itself
      199,998  handler and decode evict each other
      199,998  handler and check evict each other
       29,997  format evicts itself
       29,997  send evicts itself
       19,998  handler and format evict each other
       19,998  handler and send evict each other
           10  main evicts handler
      """)
  })
}

test "a recursive call that's never made doesn't send pad to a lighter conflict" with scenarios {
  with_nested(() => {
    question = "--slots 16 --line-size 16 --critical handler"
    expect run_command("pad nested.img {question} --allowance 16 -o padded.img") == printed("""
      gap  before  final address  misses left
       16  check   0x001c0                 11
      No further gap was found that helps.

                                 before  after
      weighted possible misses  220,007     11
      conflicts                       2      0
      bytes of padding                0     16

      No routines evict each other on the critical path.
      """)

    write_file("empty.txt", "")
    expect run_command("analyze padded.img {question} --traffic empty.txt").stdout
      .contains("Weighted possible misses: 11\n")
  })
}
