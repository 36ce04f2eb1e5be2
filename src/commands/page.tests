// `pad --page`, which fills the last flash page.
import random
import server/scenarios { read_file, read_file_bytes, run_command, write_file }
import ../helpers { counted_program }
import ../image { Image }
import ../image_file
import ../isa
import ../main { feed, link, printed, refused, shape, with_feed, with_link, with_tool }

fn saved_image(path: Str) -> Image {
  image_file.decode(read_file_bytes(path) else panic("{path} wasn't saved"))
}

fn lengthened_by_hand(program: Image, page: Int) -> Image {
  var code = copy program.code
  while code.size * 4 % page != 0 { code.push(isa.pad) }
  Image.new(code, program.routines, program.tables, program.entry)
}

test "pad fills the last page, and each command reads the filled image" with scenarios {
  with_feed(() => {
    options = "--traffic day.txt --allowance 240 --page 64"
    expect run_command("pad {feed} {options} -o paged.img") == printed("""
      Replayed 103 fetches, until port 0 ran out.
      Not run by this traffic: reset

      gap  before  final address  misses left
       32  check   0x000a0                  4
      No further gap was found that helps.
      Filled 16 bytes to make 3 pages.

                                before  after
      weighted possible misses      10      4
      misses in the worst run        3      3
      conflicts                      1      0
      bytes of padding               0     48

      No routines evict each other on the critical path.
      """)
    expect saved_image("paged.img").code.size == 48

    paged = feed.replace("feed", "paged")
    expect run_command("analyze {paged} --traffic day.txt") == printed("""
      routine  address  certain hit  certain miss  unknown  never fetched  fetches  misses
      main     0x00000            3             0        1              0       21       1
      handler  0x00010            3             0        1              0       20       1
      quote    0x00020            3             0        1              0       16       1
      trade    0x00030            3             0        1              0        6       1
      reset    0x00040            3             1        0              0        0       0
      log      0x00050            3             0        1              0       20       1
      spare    0x00060            0             0        0              8        0       0
      check    0x000a0            3             0        1              0       20       1
      total                      21             1        6              8      103       6

      Replayed 103 fetches, until port 0 ran out.
      Not run by this traffic: reset

      Critical path: handler (5 runs replayed)
      Weighted possible misses: 4
      Misses in a run: median 0, 99th percentile 3, worst 3 (run 1)

      No routines evict each other on the critical path.
      """)
    expect run_command("pad {paged} {options} -o again.img") == printed("""
      Replayed 103 fetches, until port 0 ran out.
      Not run by this traffic: reset

      The layout is unchanged.
      No further gap was found that helps.
      Filled 0 bytes to make 3 pages.

                                before  after
      weighted possible misses       4      4
      misses in the worst run        3      3
      conflicts                      0      0
      bytes of padding              48     48

      No routines evict each other on the critical path.
      """)
    expect read_file_bytes("again.img") == read_file_bytes("paged.img")

    expect run_command("state paged.img 0xac {shape}").stdout.contains("must    0x000a8  check\n")
    expect run_command("state paged.img 0xb0 {shape}") == refused("there's no instruction at 0xb0")
  })
}

test "pad fills the last page without traffic, and when it keeps no move" with scenarios {
  with_feed(() => {
    expect run_command("pad {feed} --allowance 368 --page 128 -o guessed.img") == printed("""
      gap  before  final address  misses left
       48  check   0x000b0                 14
      No further gap was found that helps.
      Filled 64 bytes to make 2 pages.

                                before  after
      weighted possible misses      23     14
      conflicts                      1      1
      bytes of padding               0    112

      weight  conflict
           9  log evicts check
      """)

    roomy = "feed.img --slots 16 --line-size 16 --critical handler"
    expect run_command("pad {roomy} --allowance 8048 --page 4096 -o one.img") == printed("""
      The layout is unchanged.
      No further gap was found that helps.
      Filled 3,952 bytes to make 1 page.

                                before  after
      weighted possible misses       5      5
      conflicts                      0      0
      bytes of padding               0  3,952

      No routines evict each other on the critical path.
      """)
    expect saved_image("one.img").code.size == 1024
    expect run_command("pad one.img {shape} --allowance 3952 --page 4 -o many.img").stdout
      .contains("\nFilled 0 bytes to make 1,024 pages.\n")
  })
}

test "--page is a power of two from 4 to 262144" with scenarios {
  with_feed(() => {
    for wrong in ["48", "0", "1", "2", "-4", "262143", "524288", "4k"] {
      result = run_command("pad {feed} --allowance 240 --page={wrong} -o none.img")
      expect result.exit_code == 2 and result.stdout == "" and result.stderr.contains("--page")
    }

    expect read_file("none.img") is none
  })
}

test "a fill that's a byte over the allowance is refused, and nothing is saved" with scenarios {
  with_feed(() => {
    // The next page is 48 bytes away. The move takes 32 of them.
    command = "pad {feed} --traffic day.txt --page 64 -o paged.img"
    expect run_command("{command} --allowance 47")
      == refused("filling the last page would make 48 bytes of padding, over the allowance")
    expect read_file_bytes("paged.img") is none
    expect run_command("{command} --allowance 48").stdout.contains("Filled 16 bytes")
  })
}

test "pad refuses over the image's gaps first, then its traffic, and then its fill" with scenarios {
  with_feed(() => {
    expect run_command("pad {feed} --traffic day.txt --allowance 32 -o padded.img").exit_code == 0
    command = "pad {feed.replace("feed", "padded")} --traffic day.txt --page 64 -o none.img"
    expect run_command("{command} --allowance 31 --steps 2")
      == refused("the image's 32 bytes of padding are already over the allowance")
    expect run_command("{command} --allowance 47 --steps 2")
      == refused("the traffic began no run of the critical routine before --steps ran out")
    expect run_command("{command} --allowance 47")
      == refused("filling the last page would make 48 bytes of padding, over the allowance")
    expect read_file_bytes("none.img") is none
  })
}

test "the moves leave room for the fill, so a larger allowance isn't refused" with scenarios {
  with_link(() => {
    command = "pad {link} --line-size 16 --traffic link.traffic --page 64 -o paged.img"
    expect run_command("{command} --allowance {each(76, 128, 139)}") == printed("""
      Replayed 25,561 fetches, until port 0 ran out.

      gap  before    final address  misses left
       48  checksum  0x00198              1,109
       16  on_trade  0x000c0              1,094
      There's no room for another line of padding.
      Filled 12 bytes to make 7 pages.

                                before  after
      weighted possible misses   4,084  1,094
      misses in the worst run       20     12
      conflicts                      2      2
      bytes of padding               0     76

      weight  conflict
       1,076  on_quote and checksum evict each other
           2  handle_frame and tune evict each other
      """)
  })
}

test "--page keeps the moves of the largest allowance that makes whole pages, if there's one" (
  seed: u64,
) with scenarios {
  set_time_limit(120s)
  var rng = random.new(seed)
  program = counted_program(edit rng)
  (allowance, page) = (program.padding() * 4 + rng.below(200), 4 << rng.below(7))
  with_tool(() => {
    write_file("in.img", image_file.encode(program))
    command = "pad in.img --slots 8 --line-size 12"
    needed = lengthened_by_hand(program, page).padding() * 4
    for index, allowed in [allowance, needed, needed + page - 1] {
      result = run_command("{command} --allowance {allowed} --page {page} -o {index}.img")
      if needed > allowed {
        message = "filling the last page would make {needed} bytes of padding, over the allowance"
        expect result == refused(message) and read_file_bytes("{index}.img") is none
        continue
      }

      var largest = needed
      while largest + page <= allowed { largest += page }
      plain = run_command("{command} --allowance {largest} -o plain.img")
      expect result.exit_code == 0 and plain.exit_code == 0
      expect saved_image("{index}.img") == lengthened_by_hand(saved_image("plain.img"), page)
      expect result.stdout.cut_text("\nFilled").0 == plain.stdout.cut_text("\n\n").0
    }
  })
}
