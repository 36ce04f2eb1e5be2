// The text that the commands print. Addresses and sizes are in bytes.
import unicode { Align }
import ./cache { Resident, Verdict }
import ./cache_shape { Shape }
import ./conflicts { Conflict }
import ./image { Image, Routine }
import ./isa { Address, address_text, word_bytes }
import ./machine { Stop }
import ./plan { Plan }
import ./replay { Replay }
import ./search { Ending }
import ./survey { Question, Survey, routines_not_run }

// Puts a blank line between the parts of a report.
fn paragraphs(parts: [Text]) -> Text { parts.join("\n") }

// All that `analyze` prints. `fetches` is from `verdict_table` or `listing`.
pub fn analysis(
  program: Image,
  question: Question,
  found: Survey,
  take fetches: FetchTable,
  top: Int,
) -> Text {
  name = program.routines[question.critical].name
  conflicts = conflict_table(program, found.conflicts(), top)
  match found {
    :estimated(estimate) => {
      runs = if estimate.path.runs > 1 { " ({estimate.path.runs} runs)" } else { "" }
      paragraphs([fetches.text(), critical_path(name + runs, found.total()), conflicts])
    }
    :replayed(replay) => {
      runs = " ({replay.by_run.size.with_noun("run")} replayed)"
      fetches.add_counts(replay)
      paragraphs([
        fetches.text(),
        coverage(replay, routines_not_run(program, question, replay)),
        critical_path(name + runs, found.total()) + spread(replay.by_run),
        conflicts,
      ])
    }
  }
}

// Names an address by its routine, as in `crc+12`.
fn place_text(program: Image, address: Address) -> Text {
  routine = program.routines[program.routine_at(address)]
  offset = (address - routine.start) * word_bytes
  if offset == 0 { routine.name } else { "{routine.name}+{offset}" }
}

fn instruction_text(program: Image, address: Address) -> Text {
  instruction = program.code[address]
  opcode = instruction.opcode
  var operands = [instruction.a, instruction.b][..opcode.registers].map(number => "r{number}")
  match opcode.operand {
    :unused => {}
    :number => operands.push("{instruction.operand}")
    :label | :routine => operands.push(place_text(program, instruction.operand))
    :dispatch_table => operands.push("table {instruction.operand}")
  }

  if operands.is_empty() { opcode.mnemonic } else { "{opcode.mnemonic} {operands.join(", ")}" }
}

// The first row is the headings. Each later one is about the addresses `start..end` of its span.
pub type FetchTable {
  rows: List<List<Text>>,
  alignments: List<Align>,
  spans: List<(Size, Size)> = [],
}

fn FetchTable.add_row(edit self, start: Size, end: Size, take cells: List<Text>) {
  @rows.push(cells)
  @spans.push((start, end))
}

// Adds columns for how often each row's addresses were fetched, and how often they missed.
fn FetchTable.add_counts(edit self, replay: Replay) {
  @add_column("fetches", replay.fetches)
  @add_column("misses", replay.misses)
}

fn FetchTable.add_column(edit self, heading: Str, by_address: [Int]) {
  @rows[0].push(heading)
  @alignments.push(:right)
  for index, (start, end) in @spans {
    @rows[index + 1].push(by_address[start..end].sum().with_commas())
  }
}

fn FetchTable.text(self) -> Text { unicode.format_table(@rows, @alignments) }

// How many of each routine's instructions got each verdict.
pub fn verdict_table(program: Image, verdicts: [Verdict]) -> FetchTable {
  headings: List<Text> = ["routine", "address"]
  var fetches = FetchTable {
    rows: [headings + Verdict.all.map(verdict => copy verdict.label)],
    alignments: [:left, :left, :right, :right, :right, :right],
  }

  for routine in program.routines {
    row: List<Text> = [routine.name, address_text(routine.start)]
    (start, end) = (routine.start, routine.end())
    fetches.add_row(start, end, row + verdict_counts(verdicts[start..end], 0))
  }

  totals: List<Text> = ["total", ""]
  fetches.add_row(0, verdicts.size, totals + verdict_counts(verdicts, program.padding()))
  fetches
}

// Padding is never fetched, but isn't counted, since it isn't instructions.
fn verdict_counts(verdicts: [Verdict], padding: Size) -> List<Text> {
  Verdict.all.map(kind => {
    count = verdicts.count(verdict => verdict == kind)
    (if kind is :unreached { count - padding } else { count }).with_commas()
  })
}

pub fn listing(program: Image, shape: Shape, verdicts: [Verdict]) -> FetchTable {
  var fetches = FetchTable {
    rows: [["address", "place", "slot", "instruction", "fetch"]],
    alignments: [:left, :left, :right, :left, :left],
  }

  for routine in program.routines {
    for address in routine.start..routine.end() {
      fetches.add_row(address, address + 1, [
        address_text(address),
        place_text(program, address),
        "{shape.slot_of(shape.line_of(address))}",
        instruction_text(program, address),
        verdicts[address].label,
      ])
    }
  }

  fetches
}

// What must and may be cached before the fetch of an address, with a row for each line.
pub fn state(program: Image, shape: Shape, address: Address, residents: List<Resident>?) -> Text {
  subject = "{address_text(address)} ({place_text(program, address)})"
  lines = residents else return "{subject} is never fetched.\n"
  if lines.is_empty() {
    return "Before the fetch of {subject}, the cache is empty.\n"
  }

  var rows: List<List<Text>> = [["slot", "cached", "line", "routines"]]
  for resident in lines {
    start = resident.line * shape.line_words
    rows.push([
      "{shape.slot_of(resident.line)}",
      if resident.is_certain { "must" } else { "may" },
      address_text(start),
      program.routines_in(start, start + shape.line_words).map(each => each.name).join(", "),
    ])
  }

  "Before the fetch of {subject}:\n" + unicode.format_table(rows, [:right])
}

pub fn stop_text(stop: Stop?) -> Text {
  match stop {
    some(:halted) => "the program halted"
    some(:starved(port)) => "port {port} ran out"
    none => "--steps ran out"
  }
}

// How far a replay went, and which of the critical path's routines it leaves with no weight.
fn coverage(replay: Replay, not_run: [Routine]) -> Text {
  names = not_run.map(routine => routine.name)
  "Replayed {replay.fetches.sum().with_noun("fetch", "fetches")}, until {stop_text(replay.stop)}.\n"
    + if names.is_empty() { "" } else { "Not run by this traffic: {names.join(", ")}\n" }
}

fn critical_path(subject: Str, total: Int) -> Text {
  "Critical path: {subject}\nWeighted possible misses: {total.with_commas()}\n"
}

// How the misses are spread over a replay's runs. It has to have at least one.
fn spread(by_run: [Int]) -> Text {
  sorted = by_run.sorted()
  (median, high, worst) = (percentile(sorted, 50), percentile(sorted, 99), percentile(sorted, 100))
  first_worst = by_run.find(worst) else panic("the worst run is one of the runs")
  "Misses in a run: median {median.with_commas()}, 99th percentile {high.with_commas()}, "
    + "worst {worst.with_commas()} (run {(first_worst + 1).with_commas()})\n"
}

// Ranks count from 1, and are rounded up.
fn percentile(sorted: [Int], percent: Int) -> Int {
  sorted[(sorted.size * percent).ceil_div(100) - 1]
}

// Names the `top` heaviest conflicts.
fn conflict_table(program: Image, conflicts: [Conflict], top: Int) -> Text {
  if conflicts.is_empty() {
    return "No routines evict each other on the critical path.\n"
  }

  var rows: List<List<Text>> = [["weight", "conflict"]]
  for conflict in conflicts.first_items(top) {
    rows.push([conflict.weight.with_commas(), conflict_text(program, conflict)])
  }

  if conflicts.size > top {
    rows.push(["", "and {(conflicts.size - top).with_commas()} more"])
  }

  unicode.format_table(rows, [:right])
}

fn conflict_text(program: Image, conflict: Conflict) -> Text {
  first = program.routines[conflict.first].name
  second = program.routines[conflict.second].name
  if conflict.first == conflict.second { return "{first} evicts itself" }
  if not conflict.second_evicts_first { return "{first} evicts {second}" }
  if not conflict.first_evicts_second { return "{second} evicts {first}" }
  "{first} and {second} evict each other"
}

// All that `pad` prints. `before` is from the plan before it had any moves.
pub fn padded_layout(layout: Plan, before: Totals, ending: Ending, top: Int) -> Text {
  after = Totals.of(layout)
  changes = paragraphs([
    moves(layout, ending) + fill(layout),
    comparison(before, after),
    conflict_table(layout.image, after.conflicts, top),
  ])

  replay = layout.survey.replay() else return changes
  paragraphs([coverage(replay, routines_not_run(layout.image, layout.question, replay)), changes])
}

// The moves in the order that they were kept, and why there were no more.
fn moves(layout: Plan, ending: Ending) -> Text {
  reason = match ending {
    :no_move_helps => "No further gap was found that helps.\n"
    :no_room => "There's no room for another line of padding.\n"
    :out_of_tries => "The search ran out of tries. It may find more with a larger --tries.\n"
  }

  if layout.moves.is_empty() { return "The layout is unchanged.\n" + reason }
  var rows: List<List<Text>> = [["gap", "before", "final address", "misses left"]]
  for move in layout.moves {
    routine = layout.image.routines[move.routine]
    rows.push([
      (move.words * word_bytes).with_commas(),
      routine.name,
      address_text(routine.start),
      move.misses.with_commas(),
    ])
  }

  unicode.format_table(rows, [:right, :left, :left, :right]) + reason
}

// What was added to make whole pages, if they were asked for.
fn fill(layout: Plan) -> Text {
  page = layout.page else return ""
  pages = layout.image.code.size / page
  "Filled {(layout.fill * word_bytes).with_commas()} bytes to make {pages.with_noun("page")}.\n"
}

// `padding` is in words, and `conflicts` is heaviest first. Only a replay has a `worst_run`.
pub data Totals { padding: Size, misses: Int, worst_run: Int?, conflicts: List<Conflict> }

pub fn Totals.of(layout: Plan) -> Totals {
  Totals {
    padding: layout.image.padding(),
    misses: layout.survey.total(),
    worst_run: layout.survey.replay()?.by_run.max(),
    conflicts: layout.survey.conflicts(),
  }
}

fn comparison(before: Totals, after: Totals) -> Text {
  var rows: List<List<Text>> = [["", "before", "after"]]
  rows.push(compared("weighted possible misses", before.misses, after.misses))
  if (before.worst_run, after.worst_run) is (some(was), some(now)) {
    rows.push(compared("misses in the worst run", was, now))
  }

  rows.push(compared("conflicts", before.conflicts.size, after.conflicts.size))
  rows.push(compared("bytes of padding", before.padding * word_bytes, after.padding * word_bytes))
  unicode.format_table(rows, [:left, :right, :right])
}

fn compared(label: Str, was: Int, now: Int) -> List<Text> {
  [label, was.with_commas(), now.with_commas()]
}
