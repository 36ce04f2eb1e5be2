// Which traffic files `analyze` and `pad` accept, and which they refuse.
import server/scenarios { CommandResult, read_file, run_command, write_file }
import ../main { feed, link, printed, refused, with_feed, with_link }

test "traffic is refused if it has a bad line or begins no run, and nothing is saved"
    with scenarios {
  with_feed(() => {
    command = each("analyze {feed}", "pad {feed} --allowance 32 -o none.img")
    write_file("bad.txt", "; a value that's too large\n0 0 0\n0 65536\n")
    expect run_command("{command} --traffic bad.txt")
      == refused("bad.txt: line 3: 65536 isn't a number from 0 to 65535")

    write_file("quiet.txt", "1 2\n")
    no_run = "the traffic began no run of the critical routine before"
    expect run_command("{command} --traffic quiet.txt") == refused("{no_run} port 0 ran out")
    expect run_command("{command} --traffic day.txt --steps 2")
      == refused("{no_run} --steps ran out")
    expect run_command("{command} --traffic x")
      == CommandResult { exit_code: 2, stderr: "icache: \"x\": no such file or folder\n" }
    expect read_file("none.img") is none
  })
}

test "a comma among a traffic line's numbers makes it a bad line" with scenarios {
  with_feed(() => {
    write_file("commas.txt", "0 0 0\n1 1,000\n")
    expect run_command("analyze {feed} --traffic commas.txt")
      == refused("commas.txt: line 2: 1,000 isn't a number from 0 to 65535")
  })
}

test "bytes that aren't UTF-8 make a bad line, but are harmless in a comment" with scenarios {
  with_feed(() => {
    odd: [u8] = [0xff]
    write_file("odd.txt", concat(["0 0 ; ", odd, "\n"]))
    expect run_command("analyze {feed} --traffic odd.txt").exit_code == 0
    write_file("odd.txt", concat(["0 0\n0 ", odd, "\n"]))
    expect run_command("analyze {feed} --traffic odd.txt")
      == refused("odd.txt: line 2: \u{fffd} isn't a number from 0 to 65535")
  })
}

test "a bare carriage return ends a line of traffic, and its comment" with scenarios {
  with_link(() => {
    write_file(
      "serial.txt",
      "; one quote, then another\r1 1 ; locked\r0 1 3 0x0a87 0x44b5 0x541b 0x570f\r\n"
        + "0 1 3 0x0a86\r0 0x5935 0x4998 0x8660\n",
    )

    expect run_command("analyze {link} --line-size 16 --traffic serial.txt") == printed("""
      routine       address  certain hit  certain miss  unknown  never fetched  fetches  misses
      main          0x00000            0             1        2              0        6       2
      handle_frame  0x0000c           15             0        6              0       65       6
      descramble    0x00060            6             2        0              0       48      12
      on_heartbeat  0x00080            3             0        1              0        0       0
      on_quote      0x00090            6             0        2              0       16       2
      on_trade      0x000b0            9             0        2              0        0       0
      tune          0x000dc            5             1        4              0        6       4
      self_test     0x00104            0             0        0             21        0       0
      checksum      0x00158            4             2        1              0       42      14
      total                           48             6       18             21      183      40

      Replayed 183 fetches, until port 0 ran out.
      Not run by this traffic: on_heartbeat, on_trade, tune

      Critical path: handle_frame (3 runs replayed)
      Weighted possible misses: 34
      Misses in a run: median 14, 99th percentile 20, worst 20 (run 1)

      weight  conflict
          20  descramble and checksum evict each other
           2  handle_frame and checksum evict each other
      """)

    write_file("quote.txt", "1 1\r0 1 3 0x0a87 0x44b5 0x541b 0x570f")
    expect run_command("analyze {link} --line-size 16 --traffic quote.txt").stdout
      .contains("Weighted possible misses: 20\n")
  })
}

test "pad never writes over its traffic" with scenarios {
  with_feed(() => {
    capture = read_file("day.txt")
    expect run_command("pad {feed} --traffic day.txt --allowance 32 -o ./day.txt")
      == refused("--out is the traffic file")
    expect read_file("day.txt") == capture
  })
}
