// What the tests in commands/ share. They run the real main on a simulated machine.
import server/scenarios { CommandResult, run_command, write_file }
import ./helpers { idle }

// A loop that calls two routines. With 4 slots of 8 bytes, they compete for one of them.
pub const source = """
  routine main
  again:
    call decode
    call check
    jnz r1, again
    halt
  routine decode
    in r1, 0
    ret
  routine unused
    nop
    nop
    nop
    nop
    nop
    ret
  routine check
    out r1, 0
    ret
  """

pub const shape = "--slots 4 --line-size 8"

// Runs a test's commands on a machine that has the source above, and its image.
pub fn with_tool(scene: fn()) {
  scenarios.run(main, autostart: false, files: [("a.s", source)], () => {
    expect run_command("assemble a.s -o a.img") == CommandResult {}
    scene()
  })
}

// Makes NAME.img from routines that are written with `|` between their lines.
pub fn make_image(name: Str, routines: [Text]) {
  write_file("{name}.s", routines.join("|").replace("|", "\n"))
  expect run_command("assemble {name}.s -o {name}.img") == CommandResult {}
}

// The result of a run that succeeds, and prints these lines.
pub fn printed(lines: Str) -> CommandResult { CommandResult { stdout: "{lines}\n" } }

pub fn refused(message: Str) -> CommandResult {
  CommandResult { exit_code: 1, stderr: "icache: {message}\n" }
}

// Adds a loop that calls three routines, which all share one of 8 slots of 8 bytes.
pub fn with_three_rivals(scene: fn()) {
  with_tool(() => {
    make_image("three", [
      "routine main|nop|again:|call decode|call check|call send|jnz r1, again|halt",
      idle("decode", 2),
      idle("spare1", 14),
      idle("check", 2),
      idle("spare2", 14),
      idle("send", 2),
    ])

    scene()
  })
}

// Adds a program that handles a feed, and a day of traffic for it.
pub fn with_feed(scene: fn()) {
  with_tool(() => {
    make_image("feed", [
      "table kinds quote trade reset",
      "routine main|next:|in r1, 0|call handler|call log|jump next",
      "routine handler|dispatch r1, kinds|call check|nop|ret",
      idle("quote", 4),
      "routine trade|in r2, 1|leg:|subi r2, 1|jnz r2, leg|ret",
      idle("reset", 4),
      "routine log|out r1, 4|nop|nop|ret",
      idle("spare", 8),
      idle("check", 4),
    ])

    write_file(
      "day.txt",
      """
        ; three quotes, a trade with two legs, and a quote
        0 0 0 0
        1 0x2

        0 1 0 ; port 0 goes on
        """,
    )
    scene()
  })
}

pub const feed = "feed.img --slots 6 --line-size 16 --critical handler"

const link_source: [u8] = embed "../examples/link.s"
const link_traffic: [u8] = embed "../examples/link.traffic"

// Adds the radio link's image, and its traffic.
pub fn with_link(scene: fn()) {
  with_tool(() => {
    write_file("link.s", link_source)
    write_file("link.traffic", link_traffic)
    expect run_command("assemble link.s -o link.img") == CommandResult {}
    scene()
  })
}

pub const link = "link.img --slots 16 --critical handle_frame"
