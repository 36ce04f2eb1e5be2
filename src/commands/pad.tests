// `pad`: its moves, why it stops, and what it saves.
import server/scenarios { read_file, read_file_bytes, run_command, write_file }
import ../main { link, printed, refused, shape, with_link, with_three_rivals, with_tool }

test "pad writes a layout without the conflict" with scenarios {
  with_tool(() => {
    expect run_command("pad a.img -o b.img {shape} --allowance 64") == printed("""
      gap  before  final address  misses left
        8  check   0x00038                  4
      No further gap was found that helps.

                                before  after
      weighted possible misses      22      4
      conflicts                      1      0
      bytes of padding               0      8

      No routines evict each other on the critical path.
      """)
    expect run_command("analyze b.img {shape} --listing").stdout
      .contains("0x00038  check         3  out r1, 0     unknown")
  })
}

test "a move that would bring a gap to the cache's size has that much taken off" with scenarios {
  with_link(() => {
    options = "--line-size 4 --traffic link.traffic --allowance 512 --page 64"
    expect run_command("pad {link} {options} -o small.img") == printed("""
      Replayed 25,561 fetches, until port 0 ran out.

      gap  before        final address  misses left
       36  descramble    0x00090             18,032
        4  on_heartbeat  0x000c4             17,765
       56  on_trade      0x0015c             17,763
       12  handle_frame  0x00018             17,761
        4  on_heartbeat  0x000c4             17,754
       60  on_quote      0x00104             17,753
        8  on_heartbeat  0x000c4             17,747
       -8  on_quote      0x00104             17,744
        4  on_heartbeat  0x000c4             17,737
       -4  on_quote      0x00104             17,736
      No further gap was found that helps.
      Filled 32 bytes to make 9 pages.

                                before   after
      weighted possible misses  23,469  17,736
      misses in the worst run       84      68
      conflicts                     18      20
      bytes of padding               0     204

      weight  conflict
       5,816  descramble and checksum evict each other
       4,096  handle_frame and checksum evict each other
       2,596  handle_frame and descramble evict each other
       2,445  handle_frame and on_quote evict each other
         791  descramble and on_quote evict each other
         538  main evicts on_quote
         530  on_quote and checksum evict each other
         345  handle_frame evicts itself
         326  handle_frame and on_trade evict each other
          84  on_trade evicts descramble
              and 10 more
      """)
  })
}

test "pad writes the same image if the allowance is a byte short" with scenarios {
  with_tool(() => {
    expect run_command("pad a.img -o b.img {shape} --allowance 7") == printed("""
      The layout is unchanged.
      There's no room for another line of padding.

                                before  after
      weighted possible misses      22     22
      conflicts                      1      1
      bytes of padding               0      0

      weight  conflict
          18  decode and check evict each other
      """)
    expect read_file_bytes("b.img") == read_file_bytes("a.img")
  })
}

test "pad says when it ran out of tries" with scenarios {
  with_three_rivals(() => {
    command = "pad three.img --slots 8 --line-size 8 --allowance 64 --tries 1 -o hurried.img"
    expect run_command(command) == printed("""
      gap  before  final address  misses left
        8  check   0x00060                 24
      The search ran out of tries. It may find more with a larger --tries.

                                before  after
      weighted possible misses      33     24
      conflicts                      3      1
      bytes of padding               0      8

      weight  conflict
          18  check and send evict each other
      """)
  })
}

test "a huge --top or --tries is as good as no limit" with scenarios {
  with_tool(() => {
    huge = each("111111111111111111", "9223372036854775807")
    analyze = "analyze a.img --slots 1 --line-size 8"
    expect run_command("{analyze} --top {huge}") == run_command(analyze)

    pad = "pad a.img -o b.img {shape} --allowance 64"
    expect run_command("{pad} --top {huge} --tries {huge}") == run_command(pad)
  })
}

test "pad refuses an image that's over the allowance, and never writes over its input"
    with scenarios {
  with_tool(() => {
    expect run_command("pad a.img -o b.img {shape} --allowance 8").exit_code == 0
    expect run_command("pad b.img -o c.img {shape} --allowance 7")
      == refused("the image's 8 bytes of padding are already over the allowance")
    expect read_file("c.img") is none
    expect run_command("pad a.img -o a.img {shape} --allowance 8")
      == refused("--out is the input file")
    expect run_command("pad a.img -o c.img {shape} --allowance=-8").exit_code == 2
  })
}

test "a crash never leaves half an image" with scenarios {
  with_tool(() => {
    write_file("b.img", "an earlier image")
    scenarios.check_all_or_nothing("pad a.img -o b.img {shape} --allowance 8")
  })
}
