// icache: predicts instruction cache misses in Lark images. Only this module touches files.
import cli
import io
import system
import ./assembler
import ./cache
import ./cache_shape { Shape }
import ./filling { is_filled }
import ./flow { Flow }
import ./image { Image }
import ./image_file
import ./input_text { Mistake, parse_number }
import ./isa { Address, memory_words, word_bytes }
import ./plan { OverAllowance, Plan, weighted_misses }
import ./relocation { gaps_grow_by_less, is_same_program }
import ./replay { Steps, Workload }
import ./report { Totals }
import ./search
import ./survey { Question, Survey }
import ./traffic { Traffic }

// Predicts instruction cache misses in a Lark image, and pads it to have fewer.
data Options { command: Command }

type Command =
  | assemble(source: cli.File, Output)               // turn assembly into an image
  | analyze(image: cli.File, Cache, Focus, Analyze)  // classify fetches, and name conflicts
  | state(image: cli.File, place: Text, Cache)       // show what must and may be cached at a place
  | pad(image: cli.File, Cache, Focus, Pad, Output)  // write a layout with fewer conflicts

data Output {
  out: cli.File,  // where to write the image
}

data Cache {
  slots: Slots,         // how many lines the cache holds
  line_size: LineSize,  // how many bytes a line holds
}

data Focus {
  critical: Text?,     // the routine whose run is the critical path, if it isn't the entry point
  top: Count = 10,     // how many conflicts to name
  traffic: cli.File?,  // captured input to replay, which then weighs the critical path
  steps: Steps?,       // the most fetches to replay (10000000 by default)
} where steps is none or traffic is not none, "--steps needs --traffic"

const default_steps = 10_000_000

data Analyze {
  listing: Bool,  // show every instruction, and not just each routine's totals
}

data Pad {
  allowance: Size,     // how many bytes of padding the result may have in all
  tries: Count = 100,  // how many places to try a gap at
  page: PageSize?,     // fill the end of the code to a whole number of pages of this size
}

type Count = Int where it >= 1, "must be at least 1"
type Slots = Int where 1 <= it <= memory_words, "must be from 1 to 65536"

type LineSize = Int
  where 1 <= it <= memory_words * word_bytes and it % word_bytes == 0,
    "must be a multiple of 4, from 4 to 262144"

type PageSize = Int
  where word_bytes <= it <= memory_words * word_bytes and it.is_power_of_two(),
    "must be a power of two, from 4 to 262144"

Options is cli.Cli { command as "COMMAND" }
Output is cli.Cli { out as "-o --out FILE" }
Cache is cli.Cli { slots as "--slots N", line_size as "--line-size BYTES" }

Focus is cli.Cli {
  critical as "--critical ROUTINE",
  top as "--top N",
  traffic as "--traffic FILE",
  steps as "--steps N"
}

Analyze is cli.Cli

Pad is cli.Cli {
  allowance as "--allowance BYTES", tries as "--tries N", page as "--page BYTES"
}

fn Cache.shape(self) -> Shape { Shape { slots: @slots, line_words: @line_size / word_bytes } }

// The input, or what was asked about it, makes no sense. The exit code is 1.
data Refusal { message: Text }

fn check_distinct(input: Path, output: Path, kind: Str = "input") {
  if io.is_same_file(input, output) { fail Refusal { message: "--out is the {kind} file" } }
}

fn check_out_is_no_input(file: cli.File, focus: Focus, output: Path) {
  check_distinct(file.path(), output)
  if focus.traffic is some(capture) { check_distinct(capture.path(), output, "traffic") }
}

fn load_image(file: cli.File) -> Image {
  image_file.decode(io.read(file.path())) catch image_file.Damage(damage) {
    fail Refusal { message: "{file.text()}: {damage}" }
  }
}

// Bytes that aren't UTF-8 make a bad line, unless they're in a comment.
fn load_traffic(file: cli.File) -> Traffic {
  Traffic.parse(io.read(file.path()).utf8_lossy()) catch Mistake(mistake) {
    fail Refusal { message: "{file.text()}: {mistake}" }
  }
}

fn save_image(path: Path, program: Image) {
  bytes = image_file.encode(program)
  read_back = image_file.decode(bytes) catch damage { panic("a new image is invalid: {damage}") }
  if read_back != program { panic("a new image doesn't read back as it was written") }
  io.save_or_print(path, add => add(bytes))
}

fn assemble(source: cli.File, out: Path) {
  check_distinct(source.path(), out)
  program = assembler.assemble(io.read_text(source.path())) catch Mistake(mistake) {
    fail Refusal { message: "{source.text()}: {mistake}" }
  }

  save_image(out, program)
}

fn question_for(program: Image, geometry: Cache, focus: Focus) -> Question {
  claim if succeeds {
    result.shape == geometry.shape() and (result.workload is none) == (focus.traffic is none)
  }

  critical = if focus.critical is some(name) {
    program.find_named(name) else fail Refusal { message: "there's no routine named {name}" }
  } else {
    program.routine_at(program.entry)
  }

  shape = geometry.shape()
  if not Flow.new(program, shape.line_words).reaches(critical) {
    fail Refusal { message: "the critical routine is never called" }
  }

  file = focus.traffic else return Question { shape, critical }
  workload = Workload { traffic: load_traffic(file), steps: focus.steps else default_steps }
  Question { shape, critical, workload }
}

// With no run to weigh, the count would be 0 however bad the layout was.
fn check_has_run(found: Survey) {
  if found.replay() is some(replay) and replay.by_run.is_empty() {
    reason = report.stop_text(replay.stop)
    fail Refusal { message: "the traffic began no run of the critical routine before {reason}" }
  }
}

fn analyze(program: Image, geometry: Cache, focus: Focus, options: Analyze) -> Text {
  question = question_for(program, geometry, focus)
  found = Survey.new(program, question)
  check_has_run(found)
  verdicts = cache.classify(program, question.shape)
  fetches = if options.listing {
    report.listing(program, question.shape, verdicts)
  } else {
    report.verdict_table(program, verdicts)
  }

  report.analysis(program, question, found, fetches, focus.top)
}

fn allowance_refusal(over: OverAllowance) -> Refusal {
  message = match over {
    :own_gaps(words) => {
      "the image's {words * word_bytes} bytes of padding are already over the allowance"
    }
    :with_fill(words) => {
      "filling the last page would make {words * word_bytes} bytes of padding, over the allowance"
    }
  }

  Refusal { message }
}

// Returns a plan with no moves yet, unless there's a reason not to search for any.
fn start_plan(program: Image, question: Question, options: Pad) -> Plan {
  claim if succeeds {
    result.original == program
      and result.question == question
      and result.allowance * word_bytes <= options.allowance
      and result.page.map(words => words * word_bytes) == options.page
      and result.fill == 0
      and has_room_for_fill(program, options)
  }

  claim if fails OverAllowance(_) { not has_room_for_fill(program, options) }

  var layout = Plan.new(program, question, options.allowance / word_bytes)
  check_has_run(layout.survey)
  if options.page is some(bytes) { layout.reserve_fill(bytes / word_bytes) }
  layout
}

// Whether the allowance covers the image's own padding, and its fill if nothing were moved.
spec fn has_room_for_fill(program: Image, options: Pad) -> Bool {
  page_words = (options.page else word_bytes) / word_bytes
  fill = program.code.size.round_up(page_words) - program.code.size
  (program.padding() + fill) * word_bytes <= options.allowance
}

fn pad(file: cli.File, geometry: Cache, focus: Focus, options: Pad, out: Path) -> Text {
  // What's saved is the program that was read, within the allowance, and no larger than that lets
  // it be. Apart from the fill for --page, it's only changed if its count is lower.
  claim before save_image(_, saved) {
    last load_image returned loaded
      and last question_for returned question
      and question.shape == geometry.shape()
      and (question.workload is none) == (focus.traffic is none)
      and is_same_program(loaded, saved)
      and saved.padding() * word_bytes <= options.allowance
      and (saved.code.size - loaded.code.size) * word_bytes <= options.allowance
      and (saved == loaded
        or (options.page is not none and is_filled(loaded, saved))
        or weighted_misses(saved, question) < weighted_misses(loaded, question))
  }

  // No routine's gap shrinks. None grows by the cache's size either, which would only waste flash.
  claim before save_image(_, saved) {
    last load_image returned loaded
      and gaps_grow_by_less(loaded, saved, geometry.slots * (geometry.line_size / word_bytes))
  }

  // The radio's loader only takes whole pages.
  claim before save_image(_, saved) {
    if options.page is some(page) { saved.code.size * word_bytes % page == 0 }
  }

  // A search can take minutes, so there's none for an image whose fill could never fit.
  claim before search.improve {
    last load_image returned loaded and has_room_for_fill(loaded, options)
  }

  // That's the only refusal over the allowance, and there's none of any kind after the search.
  claim before allowance_refusal {
    last load_image returned loaded and not has_room_for_fill(loaded, options)
  }

  claim after search.improve returned _ { save_image called }

  claim never uses files except [files.read, save_image]

  check_out_is_no_input(file, focus, out)
  program = load_image(file)
  question = question_for(program, geometry, focus)
  var layout = start_plan(program, question, options) catch OverAllowance(over) {
    fail allowance_refusal(over)
  }

  before = Totals.of(layout)
  ending = search.improve(edit layout, options.tries)
  layout.fill_last_page()
  save_image(out, layout.image)
  report.padded_layout(layout, before, ending, focus.top)
}

// A place is an address or a routine's name, with an optional offset, as in 0x40 or crc+12.
fn parse_place(program: Image, place: Str) -> Address? {
  (base, offset) = place.cut('+')
  start = if program.find_named(base) is some(index) {
    program.routines[index].start * word_bytes
  } else {
    try parse_number(base)
  }

  bytes = try start.checked_add(try parse_number(offset else "0"))
  if bytes % word_bytes != 0 or program.find_routine(bytes / word_bytes) is none { return none }
  bytes / word_bytes
}

fn state(program: Image, shape: Shape, place: Str) -> Text {
  address = parse_place(program, place)
    else fail Refusal { message: "there's no instruction at {place}" }

  residents = cache.residents_at(program, shape, address)
  report.state(program, shape, address, residents)
}

fn print(text: Str) { io.with_stdout(add => add(text)) }

fn run(command: Command) {
  match command {
    :assemble(source, output) => assemble(source, output.out.path())
    :analyze(file, geometry, focus, options) => {
      print(analyze(load_image(file), geometry, focus, options))
    }
    :state(file, place, geometry) => print(state(load_image(file), geometry.shape(), place))
    :pad(file, geometry, focus, options, output) => {
      // The report mustn't end up in the image. This is asked first, since a save replaces a file.
      shares_stdout = io.is_same_file(output.out.path(), "/dev/stdout")
      summary = pad(file, geometry, focus, options, output.out.path())
      if shares_stdout { io.print_error(summary.trim_suffix("\n")) } else { print(summary) }
    }
  }
}

fn main() -> u8 {
  options = cli.read<Options>("icache") catch e { return cli.report(e) }
  run(options.command) catch e {
    return match e {
      Refusal(refusal) => io.report(1, "icache: {system.unquoted_line(refusal.message)}")
      io.Error(error) => io.report(2, "icache: {error}")
    }
  }

  0
}
