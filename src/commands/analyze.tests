// `analyze`: its tables, and what it refuses.
import server/scenarios { run_command }
import ../main { printed, refused, shape, with_tool }

test "analyze counts each routine's verdicts, and names the conflicts" with scenarios {
  with_tool(() => {
    expect run_command("analyze a.img {shape}") == printed("""
      routine  address  certain hit  certain miss  unknown  never fetched
      main     0x00000            2             0        2              0
      decode   0x00010            1             1        0              0
      unused   0x00018            0             0        0              6
      check    0x00030            1             1        0              0
      total                       4             2        2              6

      Critical path: main
      Weighted possible misses: 22

      weight  conflict
          18  decode and check evict each other
      """)
  })
}

test "analyze lists each instruction" with scenarios {
  with_tool(() => {
    expect run_command("analyze a.img {shape} --listing").stdout.starts_with("""
      address  place      slot  instruction   fetch
      0x00000  main          0  call decode   unknown
      0x00004  main+4        0  call check    certain hit
      0x00008  main+8        1  jnz r1, main  unknown
      0x0000c  main+12       1  halt          certain hit
      0x00010  decode        2  in r1, 0      certain miss
      0x00014  decode+4      2  ret           certain hit
      0x00018  unused        3  nop           never fetched
      """)
  })
}

test "only the heaviest conflicts are named" with scenarios {
  with_tool(() => {
    expect run_command("analyze a.img --slots 2 --line-size 8 --top 2").stdout.ends_with("""
      weight  conflict
          19  main and decode evict each other
          19  main and check evict each other

      """)
    expect run_command("analyze a.img --slots 1 --line-size 8 --top 1").stdout.ends_with("""
      weight  conflict
          19  main and decode evict each other
              and 2 more

      """)
  })
}

test "a damaged image or an impossible cache is refused" with scenarios {
  with_tool(() => {
    expect run_command("analyze a.s {shape}") == refused("a.s: it isn't a Lark image")
    for wrong in ["--slots 0 --line-size 8", "--slots 4 --line-size 6", "--slots 4"] {
      expect run_command("analyze a.img {wrong}").exit_code == 2
    }
  })
}
