// The text that the commands print. Addresses and sizes are in bytes.
import unicode
import ./batch { Shape }
import ./cache { Resident, Verdict }
import ./conflicts { Conflict }
import ./critical { procedures_on_path }
import ./flow { Flow }
import ./image { Image }
import ./isa { Address, address_text, word_bytes }
import ./machine { Stop }
import ./plan { Plan }
import ./replay { Replay }
import ./search { Ending }
import ./survey { Question, Survey }

// Puts a blank line between the parts of a report. Those about a replay are empty if there's none.
pub fn paragraphs(parts: [Text]) -> Text { parts.filter(part => not part.is_empty()).join("\n") }

// Names an address by its routine, as in `crc+12`.
fn place_text(program: Image, address: Address) -> Text {
  routine = program.routines[program.routine_at(address)]
  offset = (address - routine.start) * word_bytes
  if offset == 0 { routine.name } else { "{routine.name}+{offset}" }
}

fn instruction_text(program: Image, address: Address) -> Text {
  instruction = program.code[address]
  opcode = instruction.opcode
  var operands = [instruction.a, instruction.b][..opcode.registers].map(number => "r{number}")
  match opcode.operand {
    :unused => {}
    :number => operands.push("{instruction.operand}")
    :label | :routine => operands.push(place_text(program, instruction.operand))
    :dispatch_table => operands.push("table {instruction.operand}")
  }

  if operands.is_empty() { opcode.mnemonic } else { "{opcode.mnemonic} {operands.join(", ")}" }
}

// How many of each routine's instructions got each verdict.
pub fn verdict_table(program: Image, verdicts: [Verdict], replay: read Replay?) -> Text {
  var rows: List<List<Text>> = [["routine", "address"]]
  rows[0].append(Verdict.all.map(verdict => copy verdict.label) + replay_headings(replay))
  for routine in program.routines {
    row: List<Text> = [routine.name, address_text(routine.start)]
    (start, end) = (routine.start, routine.end())
    rows.push(row + verdict_counts(verdicts[start..end], 0) + replay_counts(replay, start, end))
  }

  totals: List<Text> = ["total", ""]
  rows.push(
    totals + verdict_counts(verdicts, program.padding()) + replay_counts(replay, 0, verdicts.size)
  )
  unicode.format_table(rows, [:left, :left, :right, :right, :right, :right, :right, :right])
}

fn replay_headings(replay: read Replay?) -> List<Text> {
  if replay is none { [] } else { ["fetches", "misses"] }
}

// The cells under those headings, for the addresses `start..end`.
fn replay_counts(replay: read Replay?, start: Size, end: Size) -> List<Text> {
  found = replay else return []
  [found.fetches[start..end].sum().with_commas(), found.misses[start..end].sum().with_commas()]
}

// Padding is never fetched, but isn't counted, since it isn't instructions.
fn verdict_counts(verdicts: [Verdict], padding: Size) -> List<Text> {
  Verdict.all.map(kind => {
    count = verdicts.count(verdict => verdict == kind)
    (if kind is :unreached { count - padding } else { count }).with_commas()
  })
}

pub fn listing(program: Image, shape: Shape, verdicts: [Verdict], replay: read Replay?) -> Text {
  var rows: List<List<Text>> = [["address", "place", "slot", "instruction", "fetch"]]
  rows[0].append(replay_headings(replay))
  for routine in program.routines {
    for address in routine.start..routine.end() {
      row: List<Text> = [
        address_text(address),
        place_text(program, address),
        "{shape.slot_of(shape.line_of(address))}",
        instruction_text(program, address),
        verdicts[address].label,
      ]

      rows.push(row + replay_counts(replay, address, address + 1))
    }
  }

  unicode.format_table(rows, [:left, :left, :right, :left, :left, :right, :right])
}

// What must and may be cached before the fetch of an address, with a row for each line.
pub fn state(program: Image, shape: Shape, address: Address, residents: List<Resident>?) -> Text {
  subject = "{address_text(address)} ({place_text(program, address)})"
  lines = residents else return "{subject} is never fetched.\n"
  if lines.is_empty() {
    return "Before the fetch of {subject}, the cache is empty.\n"
  }

  var rows: List<List<Text>> = [["slot", "cached", "line", "routines"]]
  for resident in lines {
    start = resident.line * shape.line_words
    rows.push([
      "{shape.slot_of(resident.line)}",
      if resident.is_certain { "must" } else { "may" },
      address_text(start),
      program.routines_in(start, start + shape.line_words).map(each => each.name).join(", "),
    ])
  }

  "Before the fetch of {subject}:\n" + unicode.format_table(rows, [:right])
}

pub fn stop_text(stop: Stop?) -> Text {
  match stop {
    some(:halted) => "the program halted"
    some(:starved(port)) => "port {port} ran out"
    none => "--steps ran out"
  }
}

// How far a replay went, and which of the critical path's routines it leaves with no weight.
pub fn coverage(program: Image, question: Question, replay: read Replay?) -> Text {
  found = replay else return ""
  is_on_path = procedures_on_path(Flow.new(program, question.shape.line_words), question.critical)
  var names = List<Text>()
  for index, routine in program.routines {
    if is_on_path[index] and not found.was_run[index] { names.push(routine.name) }
  }

  "Replayed {found.fetches.sum().with_noun("fetch", "fetches")}, until {stop_text(found.stop)}.\n"
    + if names.is_empty() { "" } else { "Not run by this traffic: {names.join(", ")}\n" }
}

pub fn critical_path(program: Image, critical: Size, found: Survey) -> Text {
  runs = match found {
    :estimated(estimate) => if estimate.path.runs > 1 { " ({estimate.path.runs} runs)" } else { "" }
    :replayed(replay) => " ({replay.by_run.size.with_noun("run")} replayed)"
  }

  "Critical path: {program.routines[critical].name}{runs}\n"
    + "Weighted possible misses: {found.total().with_commas()}\n"
}

// How the misses are spread over a replay's runs. It has to have at least one.
pub fn spread(replay: read Replay?) -> Text {
  found = replay else return ""
  sorted = found.by_run.sorted()
  (median, high, worst) = (percentile(sorted, 50), percentile(sorted, 99), percentile(sorted, 100))
  first_worst = found.by_run.find(worst) else panic("the worst run is one of the runs")
  "Misses in a run: median {median.with_commas()}, 99th percentile {high.with_commas()}, "
    + "worst {worst.with_commas()} (run {(first_worst + 1).with_commas()})\n"
}

// Ranks count from 1, and are rounded up.
fn percentile(sorted: [Int], percent: Int) -> Int {
  sorted[(sorted.size * percent).ceil_div(100) - 1]
}

// Names the `top` heaviest conflicts.
pub fn conflict_table(program: Image, conflicts: [Conflict], top: Int) -> Text {
  if conflicts.is_empty() {
    return "No routines evict each other on the critical path.\n"
  }

  var rows: List<List<Text>> = [["weight", "conflict"]]
  for conflict in conflicts.first_items(top) {
    rows.push([conflict.weight.with_commas(), conflict_text(program, conflict)])
  }

  if conflicts.size > top {
    rows.push(["", "and {(conflicts.size - top).with_commas()} more"])
  }

  unicode.format_table(rows, [:right])
}

fn conflict_text(program: Image, conflict: Conflict) -> Text {
  first = program.routines[conflict.first].name
  second = program.routines[conflict.second].name
  if conflict.first == conflict.second { return "{first} evicts itself" }
  if not conflict.second_evicts_first { return "{first} evicts {second}" }
  if not conflict.first_evicts_second { return "{second} evicts {first}" }
  "{first} and {second} evict each other"
}

// All that `pad` prints. `before` is from the plan before it had any moves.
pub fn padded_layout(layout: Plan, before: Totals, ending: Ending, top: Int) -> Text {
  after = Totals.of(layout)
  paragraphs([
    coverage(layout.image, layout.question, layout.survey.replay()),
    moves(layout, ending) + fill(layout),
    comparison(before, after),
    conflict_table(layout.image, after.conflicts, top),
  ])
}

// The moves in the order that they were kept, and why there were no more.
fn moves(layout: Plan, ending: Ending) -> Text {
  reason = match ending {
    :no_move_helps => "No further gap was found that helps.\n"
    :no_room => "There's no room for another line of padding.\n"
    :out_of_tries => "The search ran out of tries. It may find more with a larger --tries.\n"
  }

  if layout.moves.is_empty() { return "The layout is unchanged.\n" + reason }
  var rows: List<List<Text>> = [["gap", "before", "final address", "misses left"]]
  for move in layout.moves {
    routine = layout.image.routines[move.routine]
    rows.push([
      (move.words * word_bytes).with_commas(),
      routine.name,
      address_text(routine.start),
      move.misses.with_commas(),
    ])
  }

  unicode.format_table(rows, [:right, :left, :left, :right]) + reason
}

// What was added to make whole pages, if they were asked for.
fn fill(layout: Plan) -> Text {
  page = layout.page else return ""
  pages = layout.image.code.size / page
  "Filled {(layout.fill * word_bytes).with_commas()} bytes to make {pages.with_noun("page")}.\n"
}

// `padding` is in words, and `conflicts` is heaviest first. Only a replay has a `worst_run`.
pub data Totals { padding: Size, misses: Int, worst_run: Int?, conflicts: List<Conflict> }

pub fn Totals.of(layout: Plan) -> Totals {
  Totals {
    padding: layout.image.padding(),
    misses: layout.survey.total(),
    worst_run: layout.survey.replay()?.by_run.max(),
    conflicts: layout.survey.conflicts(),
  }
}

fn comparison(before: Totals, after: Totals) -> Text {
  var rows: List<List<Text>> = [["", "before", "after"]]
  rows.push(compared("weighted possible misses", before.misses, after.misses))
  if (before.worst_run, after.worst_run) is (some(was), some(now)) {
    rows.push(compared("misses in the worst run", was, now))
  }

  rows.push(compared("conflicts", before.conflicts.size, after.conflicts.size))
  rows.push(compared("bytes of padding", before.padding * word_bytes, after.padding * word_bytes))
  unicode.format_table(rows, [:left, :right, :right])
}

fn compared(label: Str, was: Int, now: Int) -> List<Text> {
  [label, was.with_commas(), now.with_commas()]
}
