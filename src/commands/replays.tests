// What `analyze` and `pad` print when traffic weighs the critical path.
import server/scenarios { run_command, write_file }
import ../helpers { idle }
import ../main { feed, make_image, printed, shape, with_feed, with_tool }

test "analyze weighs the path by its traffic" with scenarios {
  with_feed(() => {
    expect run_command("analyze {feed} --traffic day.txt") == printed("""
      routine  address  certain hit  certain miss  unknown  never fetched  fetches  misses
      main     0x00000            3             0        1              0       21       1
      handler  0x00010            3             0        1              0       20       1
      quote    0x00020            3             1        0              0       16       4
      trade    0x00030            3             0        1              0        6       1
      reset    0x00040            3             0        1              0        0       0
      log      0x00050            3             0        1              0       20       1
      spare    0x00060            0             0        0              8        0       0
      check    0x00080            3             0        1              0       20       4
      total                      21             1        6              8      103      12

      Replayed 103 fetches, until port 0 ran out.
      Not run by this traffic: reset

      Critical path: handler (5 runs replayed)
      Weighted possible misses: 10
      Misses in a run: median 2, 99th percentile 3, worst 3 (run 1)

      weight  conflict
           6  quote and check evict each other
      """)
  })
}

test "the listing has each instruction's fetches and misses" with scenarios {
  with_tool(() => {
    make_image("wrap", [
      "routine main|in r1, 7|addi r1, 3|again:|call step|jnz r1, again",
      "jz r1, done|call rare|done:|ret",
      idle("rare", 1),
      "routine step|subi r1, 1|ret",
    ])

    write_file("one.txt", "7 0xffff 9\n")
    command = "analyze wrap.img --slots 2 --line-size 16 --listing --traffic one.txt"
    expect run_command(command) == printed("""
      address  place    slot  instruction     fetch         fetches  misses
      0x00000  main        0  in r1, 7        certain miss        1       1
      0x00004  main+4      0  addi r1, 3      certain hit         1       0
      0x00008  main+8      0  call step       certain hit         2       0
      0x0000c  main+12     0  jnz r1, main+8  certain miss        2       2
      0x00010  main+16     1  jz r1, main+24  certain miss        1       1
      0x00014  main+20     1  call rare       certain hit         0       0
      0x00018  main+24     1  ret             certain hit         1       0
      0x0001c  rare        1  ret             certain hit         0       0
      0x00020  step        0  subi r1, 1      certain miss        2       2
      0x00024  step+4      0  ret             certain hit         2       0

      Replayed 12 fetches, until the program halted.
      Not run by this traffic: rare

      Critical path: main (1 run replayed)
      Weighted possible misses: 6
      Misses in a run: median 6, 99th percentile 6, worst 6 (run 1)

      weight  conflict
           3  main and step evict each other
      """)
  })
}

test "pad weighs its moves by the traffic, which serves for the padded image too" with scenarios {
  with_feed(() => {
    expect run_command("pad {feed} --traffic day.txt --allowance 32 -o padded.img") == printed("""
      Replayed 103 fetches, until port 0 ran out.
      Not run by this traffic: reset

      gap  before  final address  misses left
       32  check   0x000a0                  4
      No further gap was found that helps.

                                before  after
      weighted possible misses      10      4
      misses in the worst run        3      3
      conflicts                      1      0
      bytes of padding               0     32

      No routines evict each other on the critical path.
      """)
    expect run_command("analyze {feed.replace("feed", "padded")} --traffic day.txt").stdout
      .contains(
        "Weighted possible misses: 4\nMisses in a run: median 0, 99th percentile 3, worst 3"
      )
  })
}

test "a replay ends when its steps run out" with scenarios {
  with_feed(() => {
    command = "analyze feed.img --slots 4 --line-size 16 --critical handler --traffic day.txt"
    expect run_command("{command} --steps 44") == printed("""
      routine  address  certain hit  certain miss  unknown  never fetched  fetches  misses
      main     0x00000            2             1        1              0       10       3
      handler  0x00010            3             1        0              0        9       3
      quote    0x00020            3             0        1              0        9       1
      trade    0x00030            3             0        1              0        0       0
      reset    0x00040            3             1        0              0        0       0
      log      0x00050            3             1        0              0        8       2
      spare    0x00060            0             0        0              8        0       0
      check    0x00080            3             1        0              0        8       2
      total                      20             5        3              8       44      11

      Replayed 44 fetches, until --steps ran out.
      Not run by this traffic: trade, reset

      Critical path: handler (3 runs replayed)
      Weighted possible misses: 6
      Misses in a run: median 2, 99th percentile 3, worst 3 (run 1)

      weight  conflict
           2  log evicts handler
           1  main evicts check
      """)
  })
}

test "--steps has a range, and needs --traffic" with scenarios {
  with_feed(() => {
    command = each("analyze {feed}", "pad {feed} --allowance 32 -o padded.img")
    for wrong in ["10000000", "0 --traffic day.txt", "100000001 --traffic day.txt"] {
      expect run_command("{command} --steps {wrong}").exit_code == 2
    }

    expect run_command("{command} --traffic day.txt --steps 100000000").stdout
      .contains("Replayed 103 fetches, until port 0 ran out.")
  })
}

test "one fetch is a run, and there's no warning if all of the path ran" with scenarios {
  with_tool(() => {
    make_image("brief", ["routine main|halt", idle("unused", 1)])
    write_file("empty.txt", "")
    expect run_command("analyze brief.img {shape} --traffic empty.txt --steps 1") == printed("""
      routine  address  certain hit  certain miss  unknown  never fetched  fetches  misses
      main     0x00000            0             1        0              0        1       1
      unused   0x00004            0             0        0              1        0       0
      total                       0             1        0              1        1       1

      Replayed 1 fetch, until the program halted.

      Critical path: main (1 run replayed)
      Weighted possible misses: 1
      Misses in a run: median 1, 99th percentile 1, worst 1 (run 1)

      No routines evict each other on the critical path.
      """)
  })
}

test "the warning names a routine that only ran outside the runs" with scenarios {
  with_tool(() => {
    make_image("outside", [
      "routine main|call setup|call shared|call handler|halt",
      "routine handler|jz r0, out|call shared|out:|ret",
      idle("shared", 1),
      idle("setup", 1),
    ])

    write_file("empty.txt", "")
    expect run_command("analyze outside.img {shape} --critical handler --traffic empty.txt").stdout
      .contains("halted.\nNot run by this traffic: shared\n\n")
  })
}
