// The plain version of the weighted count, from the rules in NOTES.md. It works on sets of single
// instructions, one line at a time, and uses none of the analyzer's code.
import graph
import ./between_model
import ./image { Image }
import ./model

// A table counts as a routine that calls one of its entries.
type Callee = routine(Size) | table(Size)

type Place =
  | instruction(Int)
  | choice(Size)       // The start of a table.
  | entry(Size, Size)  // A table's call of one routine.
  | end(Callee)        // Where all of its returns meet.

type Places = Set<Place>

type Paths {
  program: Image,
  slots: Size,
  line_words: Size,
  contents: model.Contents,
  reached: Places = Set(),            // From reset.
  runs: Map<Callee, Places> = Map(),  // All that one call of it can reach.
  between: Set<Int> = Set(),          // The addresses between the critical routine's runs.
}

fn Paths.new(program: Image, slots: Size, line_words: Size) -> Paths {
  contents = model.explore_any_depth(program, slots, line_words)
  var paths = Paths { program, slots, line_words, contents }
  paths.reached = paths.run_from([:instruction(program.entry)])
  for place in paths.reached.keys() {
    owner = paths.owner(place)
    if place == paths.start(owner) { paths.runs[owner] = paths.run_from([place]) }
  }

  paths
}

// The addresses that one run of a routine can fetch.
pub fn critical_path(program: Image, critical: Size) -> List<Int> {
  Paths.new(program, 1, 1).runs[:routine(critical)].filter_map(place => {
    if place is :instruction(address) { address } else { none }
  })
}

// Both leave out those of 0.
pub data Count {
  by_line: Map<Size, Int>,
  shares: Map<(Size, Int), Int>,  // By routine and line: how often its possible misses there run.
}

// If a loop can be entered at several places, the rules don't say which one starts a pass, so
// there's an answer for each way of choosing.
pub fn counts(program: Image, slots: Size, line_words: Size, critical: Size) -> List<Count> {
  var paths = Paths.new(program, slots, line_words)
  paths.between = between_model.addresses(program, critical)
  root = Callee.routine(critical)
  steps = Map.of(paths.runs[root].keys(), place => (place, paths.steps(place)))
  var starts: List<Place> = [paths.start(root)]
  for place in paths.runs[root] {
    if paths.outside_callee(place) is some(callee) { starts.push(paths.start(callee)) }
  }

  nestings(steps, starts, paths.runs[root]).map(loops => {
    Count { by_line: paths.count(root, loops), shares: paths.shares(root, loops) }
  })
}

fn Paths.owner(self, place: Place) -> Callee {
  match place {
    :instruction(address) => :routine(@program.routine_at(address))
    :choice(index) | :entry(index, _) => :table(index)
    :end(callee) => callee
  }
}

fn Paths.start(self, callee: Callee) -> Place {
  match callee {
    :routine(index) => :instruction(@program.routines[index].start)
    :table(index) => :choice(index)
  }
}

fn Paths.callee(self, place: Place) -> Callee? {
  if place is :entry(_, routine) { return Callee.routine(routine) }
  :instruction(address) = place else return none
  operand = @program.code[address].operand
  match @program.code[address].opcode {
    :call => Callee.routine(@program.routine_at(operand))
    :dispatch => Callee.table(operand)
    else => none
  }
}

fn Paths.can_return(self, callee: Callee) -> Bool {
  routines = match callee {
    :routine(index) => [index].map(each => each)
    :table(index) => @program.tables[index].map(target => @program.routine_at(target))
  }

  routines.any(index => any at in @program.routines[index].start..@program.routines[index].end() {
    @program.code[at].opcode is :ret and not @contents[0][at].is_empty()
  })
}

// The places that can come next in the same routine.
fn Paths.onward(self, place: Place) -> List<Place> {
  if @callee(place) is some(callee) and not @can_return(callee) { return [] }
  match place {
    :end(_) => []
    :entry(index, _) => [:end(:table(index))]
    :choice(index) => {
      @program.tables[index].map(target => Place.entry(index, @program.routine_at(target)))
    }
    :instruction(address) => {
      target = Place.instruction(@program.code[address].operand)
      match @program.code[address].opcode {
        :halt => []
        :ret => [:end(@owner(place))]
        :jump => [target]
        :jump_if_zero | :jump_if_nonzero => [:instruction(address + 1), target]
        else => [:instruction(address + 1)]
      }
    }
  }
}

// The places that these lead to, before their own routines return.
fn Paths.run_from(self, starts: [Place]) -> Places {
  graph.reachable(starts, place => {
    if @callee(place) is some(callee) { @onward(place) + [@start(callee)] } else { @onward(place) }
  })
}

// Whether they're the same routine, or can each call the other.
fn Paths.are_grouped(self, one: Callee, other: Callee) -> Bool {
  @runs[one].has(@start(other)) and @runs[other].has(@start(one))
}

// What a place calls, unless that's recursion.
fn Paths.outside_callee(self, place: Place) -> Callee? {
  callee = try @callee(place)
  if @are_grouped(callee, @owner(place)) { none } else { callee }
}

// Recursion counts as a loop, so its calls and returns are steps like any other.
fn Paths.steps(self, place: Place) -> List<Place> {
  if @callee(place) is some(callee) and @outside_callee(place) is none { return [@start(callee)] }
  :end(callee) = place else return @onward(place)
  @reached.keys()
    .filter(site => @callee(site) == callee and @outside_callee(site) is none)
    .flat_map(site => @onward(site))
}

// Returns each way to list the loops in a region, and those nested in them up to `room` deep. A
// loop is a set of places that all lead to each other, and its inner loops are those that remain
// without the place where a pass starts.
fn nestings(
  steps: Map<Place, List<Place>>,
  starts: [Place],
  region: Places,
  room: Int = 9,
) -> List<List<Places>> {
  var ways: List<List<Places>> = [[]]
  if room == 0 { return ways }
  inside = Map.of(region.keys(), place => (place, steps[place].filter(next => region.has(next))))
  after = Map.of(region.keys(), place => {
    (place, graph.reachable(inside[place], next => inside[next]))
  })

  var done = Set<Place>()
  for place in region {
    if done.has(place) or not after[place].has(place) { continue }
    members = after[place].filter(other => after[other].has(place))
    done.add_all(members)

    var choices = List<List<Places>>()
    for header in members {
      is_way_in = steps.any((from, nexts) => not members.has(from) and nexts.has(header))
      if not is_way_in and not starts.has(header) { continue }
      for inner in nestings(steps, starts, members.difference(Set.of([header])), room - 1) {
        choices.push_unique([members] + inner)
      }
    }

    ways = ways.flat_map(way => choices.map(choice => way + choice))
  }

  ways
}

// The line that a place may miss in.
fn Paths.missed_line(self, place: Place) -> Int? {
  :instruction(address) = place else return none
  line = address / @line_words
  if @contents[line % @slots][address].any(content => content != line) { line } else { none }
}

// The lines that may miss in a loop or a routine, or in anything that it calls from outside.
fn Paths.missed_lines(self, scope: Places) -> Set<Int> {
  var all = copy scope
  for place in scope {
    if @outside_callee(place) is some(callee) { all.add_all(@runs[callee]) }
  }

  Set.of(all.filter_map(place => @missed_line(place)))
}

// Whether the line is the only one of these in its slot.
fn Paths.is_settled(self, line: Int, missed: Set<Int>) -> Bool {
  missed.filter(other => other % @slots == line % @slots) == Set.of([line])
}

// How often a routine, or the recursion that it's part of, is entered.
fn Paths.entries(self, callee: Callee, root: Callee, loops: [Places]) -> Int {
  if @are_grouped(callee, root) {
    return if @between.is_empty() { 1 } else { 10 }
  }

  sites = @runs[root].filter(site => {
    @outside_callee(site) is some(called) and @are_grouped(called, callee)
  })

  weighted(sites.keys().sum(site => @weight(site, root, loops)), 0)
}

fn Paths.weight(self, place: Place, root: Callee, loops: [Places]) -> Int {
  weighted(@entries(@owner(place), root, loops), loops.count(each => each.has(place)))
}

fn weighted(entries: Int, depth: Int) -> Int { min(entries * Int(10).pow(depth), 1_000_000_000) }

// A line counts each time the program goes from where it can be evicted to where it can't: into a
// loop, into a routine, or into a fetch of it.
fn Paths.count(self, root: Callee, loops: [Places]) -> Map<Size, Int> {
  var by_line = Map<Size, Int>()
  missed = @missed_lines(@runs[root])
  missed_between = Set.of(@between.filter_map(address => @missed_line(:instruction(address))))
  missed_in_pass = missed.union(missed_between)
  for line in missed {
    if @is_settled(line, missed_in_pass) {
      by_line[line] = 1
    } else if @is_settled(line, missed) {
      by_line[line] = @entries(root, root, loops)
    }
  }

  for index, each in loops {
    owner = @owner(each.keys()[0])
    around = loops[..index].filter(outer => outer.has_all(each))
    times = weighted(@entries(owner, root, loops), around.size)
    @charge(edit by_line, around.last() else @runs[owner], @missed_lines(each), times)
  }

  for place in @runs[root] {
    scope = loops.last_where(each => each.has(place)) else @runs[@owner(place)]
    times = @weight(place, root, loops)
    if @missed_line(place) is some(line) { @charge(edit by_line, scope, Set.of([line]), times) }
    if @outside_callee(place) is some(callee) {
      @charge(edit by_line, scope, @missed_lines(@runs[callee]), times)
    }
  }

  by_line
}

fn Paths.charge(self, edit by_line: Map<Size, Int>, outer: Places, inner: Set<Int>, times: Int) {
  around = @missed_lines(outer)
  for line in inner {
    if @is_settled(line, inner) and not @is_settled(line, around) {
      by_line.get_or_insert(line, 0) += times
    }
  }
}

fn Paths.shares(self, root: Callee, loops: [Places]) -> Map<(Size, Int), Int> {
  var shares = Map<(Size, Int), Int>()
  for place in @runs[root] {
    if @missed_line(place) is some(line) and @owner(place) is :routine(routine) {
      shares.get_or_insert((routine, line), 0) += @weight(place, root, loops)
    }
  }

  shares
}
