// `state`: what it shows, and the places that it takes.
import server/scenarios { run_command }
import ../main { printed, refused, shape, with_three_rivals, with_tool }

test "state shows what must and may be cached" with scenarios {
  with_tool(() => {
    expect run_command("state a.img {each("decode", "main+16", "0x10")} {shape}") == printed("""
      Before the fetch of 0x00010 (decode):
      slot  cached  line     routines
         0  must    0x00000  main
         1  may     0x00008  main
         2  may     0x00030  check
      """)
  })
}

test "state shows only the last rival that a loop called" with scenarios {
  with_three_rivals(() => {
    expect run_command("state three.img decode --slots 8 --line-size 8") == printed("""
      Before the fetch of 0x00018 (decode):
      slot  cached  line     routines
         0  must    0x00000  main
         1  may     0x00008  main
         2  may     0x00010  main
         3  may     0x00098  send
      """)
    expect run_command("state three.img 0x24 --slots 8 --line-size 8")
      == printed("0x00024 (spare1+4) is never fetched.")
  })
}

test "state at a place that's never fetched, or isn't an instruction" with scenarios {
  with_tool(() => {
    expect run_command("state a.img unused {shape}")
      == printed("0x00018 (unused) is never fetched.")
    for place in ["nowhere", "2", "check+8", "main+", "main+4+4", "check+9223372036854775807"] {
      expect run_command("state a.img {place} {shape}")
        == refused("there's no instruction at {place}")
    }
  })
}
