// The plain version of the weighted count, from the rules in README.md and NOTES.md. It works on
// sets of single instructions, one line at a time, and uses none of the analyzer's code.
import graph
import ./between_model
import ./image { Image }
import ./model

// A table counts as a routine that calls one of its entries.
pub type Callee = routine(Size) | table(Size)

pub type Place =
  | instruction(Int)
  | choice(Size)       // The start of a table.
  | entry(Size, Size)  // A table's call of one routine.
  | end(Callee)        // Where all of its returns meet.

pub type Places = Set<Place>

// `start` is the member that starts each pass. A recursion's members are its routines' first
// places.
pub data Loop { start: Place, members: Places }

// One way to choose the starts. In each list, a loop comes before those that are nested in it.
pub data Nesting { loops: List<Loop>, recursions: List<Loop> }

pub type Paths {
  program: Image,
  slots: Size,
  line_words: Size,
  contents: model.Contents,
  reached: Places = Set(),            // From reset.
  runs: Map<Callee, Places> = Map(),  // All that one call of it can reach.
  between: Set<Int> = Set(),          // The addresses between the critical routine's runs.
}

pub fn Paths.new(program: Image, slots: Size, line_words: Size) -> Paths {
  contents = model.explore_any_depth(program, slots, line_words)
  var paths = Paths { program, slots, line_words, contents }
  paths.reached = paths.run_from([:instruction(program.entry)])
  for place in paths.reached.keys() {
    owner = paths.owner(place)
    if place == paths.start(owner) { paths.runs[owner] = paths.run_from([place]) }
  }

  paths
}

// The addresses that one run of a routine can fetch.
pub fn critical_path(program: Image, critical: Size) -> List<Int> {
  Paths.new(program, 1, 1).runs[:routine(critical)].filter_map(place => {
    if place is :instruction(address) { address } else { none }
  })
}

// Both leave out those of 0.
pub data Count {
  by_line: Map<Size, Int>,
  shares: Map<(Size, Int), Int>,  // By routine and line: how often its possible misses there run.
}

// If a loop or a recursion has several ways in, the rules don't say which one starts a pass, so
// there's an answer for each way of choosing.
pub fn counts(program: Image, slots: Size, line_words: Size, critical: Size) -> List<Count> {
  var paths = Paths.new(program, slots, line_words)
  paths.between = between_model.addresses(program, critical)
  root = Callee.routine(critical)
  paths.nestings(root).map(nesting => {
    Count { by_line: paths.count(root, nesting), shares: paths.shares(root, nesting) }
  })
}

pub fn Paths.owner(self, place: Place) -> Callee {
  match place {
    :instruction(address) => :routine(@program.routine_at(address))
    :choice(index) | :entry(index, _) => :table(index)
    :end(callee) => callee
  }
}

pub fn Paths.start(self, callee: Callee) -> Place {
  match callee {
    :routine(index) => :instruction(@program.routines[index].start)
    :table(index) => :choice(index)
  }
}

pub fn Paths.callee(self, place: Place) -> Callee? {
  if place is :entry(_, routine) { return Callee.routine(routine) }
  :instruction(address) = place else return none
  operand = @program.code[address].operand
  match @program.code[address].opcode {
    :call => Callee.routine(@program.routine_at(operand))
    :dispatch => Callee.table(operand)
    else => none
  }
}

fn Paths.can_return(self, callee: Callee) -> Bool {
  routines = match callee {
    :routine(index) => [index].map(each => each)
    :table(index) => @program.tables[index].map(target => @program.routine_at(target))
  }

  routines.any(index => any at in @program.routines[index].start..@program.routines[index].end() {
    @program.code[at].opcode is :ret and not @contents[0][at].is_empty()
  })
}

// The places that can come next in the same routine.
pub fn Paths.onward(self, place: Place) -> List<Place> {
  if @callee(place) is some(callee) and not @can_return(callee) { return [] }
  match place {
    :end(_) => []
    :entry(index, _) => [:end(:table(index))]
    :choice(index) => {
      @program.tables[index].map(target => Place.entry(index, @program.routine_at(target)))
    }
    :instruction(address) => {
      target = Place.instruction(@program.code[address].operand)
      match @program.code[address].opcode {
        :halt => []
        :ret => [:end(@owner(place))]
        :jump => [target]
        :jump_if_zero | :jump_if_nonzero => [:instruction(address + 1), target]
        else => [:instruction(address + 1)]
      }
    }
  }
}

// The places that these lead to, before their own routines return.
fn Paths.run_from(self, starts: [Place]) -> Places {
  graph.reachable(starts, place => {
    if @callee(place) is some(callee) { @onward(place) + [@start(callee)] } else { @onward(place) }
  })
}

// A routine's loops come from its own jumps alone, and recursions from the calls alone.
pub fn Paths.nestings(self, root: Callee) -> List<Nesting> {
  jumps = Map.of(@runs[root].keys(), place => (place, @onward(place)))
  var calls = Map<Place, List<Place>>()
  for place in @runs[root] {
    edit callees = calls.get_or_insert(@start(@owner(place)), [])
    if @callee(place) is some(callee) { callees.push(@start(callee)) }
  }

  ways = nestings(calls, [@start(root)], Set.of(calls.keys()), calls.size)
  nestings(jumps, calls.keys(), @runs[root], 9)
    .flat_map(loops => { ways.map(recursions => Nesting { loops, recursions }) })
}

// Returns each way to list the loops in a region, and those nested in them up to `room` deep. A
// loop is a set of places that all lead to each other, and its inner loops are those that remain
// without the place where a pass starts.
fn nestings(
  steps: Map<Place, List<Place>>,
  starts: [Place],
  region: Places,
  room: Int,
) -> List<List<Loop>> {
  var ways: List<List<Loop>> = [[]]
  if room == 0 { return ways }
  inside = Map.of(region.keys(), place => (place, steps[place].filter(next => region.has(next))))
  after = Map.of(region.keys(), place => {
    (place, graph.reachable(inside[place], next => inside[next]))
  })

  var done = Set<Place>()
  for place in region {
    if done.has(place) or not after[place].has(place) { continue }
    members = after[place].filter(other => after[other].has(place))
    done.add_all(members)

    var choices = List<List<Loop>>()
    for header in members {
      is_way_in = steps.any((from, nexts) => not members.has(from) and nexts.has(header))
      if not is_way_in and not starts.has(header) { continue }
      for inner in nestings(steps, starts, members.difference(Set.of([header])), room - 1) {
        choices.push([Loop { start: header, members }] + inner)
      }
    }

    ways = ways.flat_map(way => choices.map(choice => way + choice))
  }

  ways
}

// The line that a place may miss in.
fn Paths.missed_line(self, place: Place) -> Int? {
  :instruction(address) = place else return none
  line = address / @line_words
  if @contents[line % @slots][address].any(content => content != line) { line } else { none }
}

// The lines that may miss in a loop or a routine, or in anything that it calls.
fn Paths.missed_lines(self, scope: Places) -> Set<Int> {
  var all = copy scope
  for place in scope {
    if @callee(place) is some(callee) { all.add_all(@runs[callee]) }
  }

  Set.of(all.filter_map(place => @missed_line(place)))
}

// Whether the line is the only one of these in its slot.
fn Paths.is_settled(self, line: Int, missed: Set<Int>) -> Bool {
  missed.filter(other => other % @slots == line % @slots) == Set.of([line])
}

fn Paths.weighed_runs(self) -> Int {
  if @between.is_empty() { 1 } else { 10 }
}

// How often the routines that begin at `firsts` are called by any other, or to begin a run.
fn Paths.entries(self, firsts: Places, root: Callee, nesting: Nesting) -> Int {
  sites = @runs[root].keys().filter(site => {
    @callee(site) is some(callee)
      and firsts.has(@start(callee))
      and not firsts.has(@start(@owner(site)))
  })

  runs = if firsts.has(@start(root)) { @weighed_runs() } else { 0 }
  runs + sites.sum(site => @weight(site, root, nesting))
}

// How often a routine runs.
fn Paths.times(self, routine: Callee, root: Callee, nesting: Nesting) -> Int {
  first = @start(routine)
  if nesting.recursions.first_where(each => each.start == first) is some(recursion) {
    weighted(@entries(recursion.members, root, nesting), 1)
  } else {
    weighted(@entries(Set.of([first]), root, nesting), 0)
  }
}

fn Paths.weight(self, place: Place, root: Callee, nesting: Nesting) -> Int {
  depth = nesting.loops.count(each => each.members.has(place))
  weighted(@times(@owner(place), root, nesting), depth)
}

fn weighted(entries: Int, depth: Int) -> Int { min(entries * Int(10).pow(depth), 1_000_000_000) }

// A line counts each time the program goes from where it can be evicted to where it can't: into a
// loop, into a routine, or into a fetch of it.
fn Paths.count(self, root: Callee, nesting: Nesting) -> Map<Size, Int> {
  var by_line = Map<Size, Int>()
  missed = @missed_lines(@runs[root])
  missed_between = Set.of(@between.filter_map(address => @missed_line(:instruction(address))))
  missed_in_pass = missed.union(missed_between)
  for line in missed {
    if @is_settled(line, missed_in_pass) {
      by_line[line] = 1
    } else if @is_settled(line, missed) {
      by_line[line] = @weighed_runs()
    }
  }

  loops = nesting.loops.map(each => copy each.members)
  for index, each in loops {
    owner = @owner(each.keys()[0])
    around = loops[..index].filter(outer => outer.has_all(each))
    times = weighted(@times(owner, root, nesting), around.size)
    @charge(edit by_line, around.last() else @runs[owner], @missed_lines(each), times)
  }

  for place in @runs[root] {
    scope = loops.last_where(each => each.has(place)) else @runs[@owner(place)]
    times = @weight(place, root, nesting)
    if @missed_line(place) is some(line) { @charge(edit by_line, scope, Set.of([line]), times) }
    if @callee(place) is some(callee) {
      @charge(edit by_line, scope, @missed_lines(@runs[callee]), times)
    }
  }

  by_line
}

fn Paths.charge(self, edit by_line: Map<Size, Int>, outer: Places, inner: Set<Int>, times: Int) {
  around = @missed_lines(outer)
  for line in inner {
    if @is_settled(line, inner) and not @is_settled(line, around) {
      by_line.get_or_insert(line, 0) += times
    }
  }
}

fn Paths.shares(self, root: Callee, nesting: Nesting) -> Map<(Size, Int), Int> {
  var shares = Map<(Size, Int), Int>()
  for place in @runs[root] {
    if @missed_line(place) is some(line) and @owner(place) is :routine(routine) {
      shares.get_or_insert((routine, line), 0) += @weight(place, root, nesting)
    }
  }

  shares
}
