// A Lark program in memory. An Image can only be made here, so each one has been checked.
import ./filling { is_filled }
import ./isa { Address, Instruction, address_text, memory_words }
import ./relocation { is_same_program }

// `size` is in words.
pub data Routine { name: Text, start: Address, size: Length }
pub type Length = Int where 1 <= it <= memory_words

pub fn Routine.end(self) -> Int { @start + @size }
pub fn Routine.contains(self, address: Int) -> Bool { @start <= address < @end() }

pub type Image {
  pub readonly code: List<Instruction>,      // All of memory from address 0, padding included.
  pub readonly routines: List<Routine>,      // In order of address.
  pub readonly tables: List<List<Address>>,  // The routines that each `dispatch` chooses among.
  pub readonly entry: Address,
}
  claim @code.size <= memory_words
  claim are_apart(@routines, @code.size)

// The routines are in order, don't overlap, and end by `end`.
spec fn are_apart(routines: [Routine], end: Int) -> Bool {
  every later in 0..routines.size {
    routines[later].end() <= end
      and every earlier in 0..later { routines[earlier].end() <= routines[later].start }
  }
}

pub Image is Equal

pub type Flaw =
  | too_large
  | bad_name(Size)
  | repeated_name(Text)
  | misplaced_routine(Text)
  | open_ended_routine(Text)
  | code_outside_routine(Address)
  | padding_inside_routine(Address)
  | jump_leaves_routine(Address)
  | call_misses_routine(Address)
  | unknown_table(Address)
  | bad_table(Size)
  | bad_entry

pub Flaw is Shown {
  fn text(self) -> Text {
    match self {
      :too_large => "the code doesn't fit in Lark's 256 KiB of memory"
      :bad_name(index) => "routine {index} has an invalid name"
      :repeated_name(name) => "two routines are named {name}"
      :misplaced_routine(name) => "{name} overlaps an earlier routine or the end of the code"
      :open_ended_routine(name) => "{name} doesn't end with ret, jump or halt"
      :code_outside_routine(at) => "the instruction at {address_text(at)} is in no routine"
      :padding_inside_routine(at) => "there's padding inside a routine, at {address_text(at)}"
      :jump_leaves_routine(at) => "the jump at {address_text(at)} leaves its routine"
      :call_misses_routine(at) => "the call at {address_text(at)} isn't to the start of a routine"
      :unknown_table(at) => "the dispatch at {address_text(at)} names a table that doesn't exist"
      :bad_table(index) => "table {index} is empty, or has an entry that doesn't start a routine"
      :bad_entry => "the entry point isn't the start of a routine"
    }
  }
}

pub fn Image.new(
  take code: List<Instruction>,
  take routines: List<Routine>,
  take tables: List<List<Address>>,
  entry: Address,
) -> Image fails Flaw {
  if code.size > memory_words { fail :too_large }
  check_names(routines)
  check_order(routines, code.size)
  image = Image { code, routines, tables, entry }
  image.check_contents()
  image.check_references()
  image
}

// A name is like an identifier in C, so it's safe to print.
pub fn is_name(word: [u8]) -> Bool {
  word.first() is some(first)
    and not first.is_digit()
    and word.all(byte => byte.is_letter() or byte.is_digit() or byte == '_')
}

fn check_names(routines: [Routine]) fails Flaw {
  var names = Set<Text>()
  for index, routine in routines {
    if not is_name(routine.name) { fail :bad_name(index) }
    if names.has(routine.name) { fail :repeated_name(routine.name) }
    names.add(routine.name)
  }
}

fn check_order(routines: [Routine], end: Size) fails Flaw {
  claim if succeeds { are_apart(routines, end) }

  var previous_end = 0
  for routine in routines {
    if routine.start < previous_end or routine.end() > end { fail :misplaced_routine(routine.name) }
    previous_end = routine.end()
  }
}

fn Image.check_contents(self) fails Flaw {
  var previous_end = 0
  for routine in @routines {
    @check_gap(previous_end, routine.start)
    for address in routine.start..routine.end() {
      if @code[address].opcode is :pad { fail :padding_inside_routine(address) }
    }

    // A routine that ran on into the next one would break when the two were moved apart.
    if @code[routine.end() - 1].opcode.continues { fail :open_ended_routine(routine.name) }
    previous_end = routine.end()
  }

  @check_gap(previous_end, @code.size)
}

fn Image.check_gap(self, start: Size, end: Size) fails Flaw {
  for address in start..end {
    if @code[address] != isa.pad { fail :code_outside_routine(address) }
  }
}

fn Image.check_references(self) fails Flaw {
  for routine in @routines {
    for address in routine.start..routine.end() {
      operand = @code[address].operand
      match @code[address].opcode.operand {
        :label => if not routine.contains(operand) { fail :jump_leaves_routine(address) }
        :routine => if not @starts_routine(operand) { fail :call_misses_routine(address) }
        :dispatch_table => if operand >= @tables.size { fail :unknown_table(address) }
        :unused | :number => {}
      }
    }
  }

  for index, targets in @tables {
    if targets.is_empty() or not targets.all(target => @starts_routine(target)) {
      fail :bad_table(index)
    }
  }

  if not @starts_routine(@entry) { fail :bad_entry }
}

fn Image.starts_routine(self, address: Int) -> Bool {
  @find_routine(address) is some(index) and @routines[index].start == address
}

// Returns the index of the routine that contains the address.
pub fn Image.find_routine(self, address: Int) -> Size? {
  index = @routines.partition_point(routine => routine.end() <= address)
  if index < @routines.size and @routines[index].contains(address) { index } else { none }
}

// The same, for the address of an instruction or the target of a reference.
pub fn Image.routine_at(self, address: Address) -> Size {
  @find_routine(address) else panic("an Image's instructions and targets are in routines")
}

pub fn Image.find_named(self, name: Str) -> Size? {
  @routines.find_where(routine => routine.name == name)
}

// Returns the routines that have code in `start..end`.
pub fn Image.routines_in(self, start: Int, end: Int) -> [Routine] {
  rest = @routines[@routines.partition_point(routine => routine.end() <= start)..]
  rest[..rest.partition_point(routine => routine.start < end)]
}

// How many words of memory are in no routine, up to the end of the code.
pub fn Image.padding(self) -> Size { @code.count(instruction => instruction.opcode is :pad) }

// The words of padding between a routine and the one before it, or address 0.
pub fn Image.gap_before(self, routine: Size) -> Size {
  require routine < @routines.size

  @routines[routine].start - if routine == 0 { 0 } else { @routines[routine - 1].end() }
}

// How many more words of padding would fit in memory.
pub fn Image.spare_words(self) -> Int { memory_words - @code.size }

// Where an address ends up when `words` of padding are inserted at `cut`.
pub fn moved(address: Address, cut: Address, words: Int) -> Address {
  if address >= cut { address + words } else { address }
}

// Inserts padding before a routine, which moves it and all the later ones, and makes every
// reference follow its target. If `words` is negative, that much of the gap there is taken out.
pub fn Image.with_gap(self, before: Size, words: Int) -> Image {
  require before < @routines.size, -@gap_before(before) <= words <= @spare_words()
  claim is_same_program(self, result)
  claim result.padding() == @padding() + words
  claim result.code.size == @code.size + words
  claim every index in 0..@routines.size {
    result.gap_before(index) == @gap_before(index) + if index == before { words } else { 0 }
  }

  cut = @routines[before].start
  kept = min(cut, cut + words)
  if @code[kept..cut].any(word => word != isa.pad) { panic("an Image's gaps are only padding") }

  relocated = @code.map(instruction => {
    if not instruction.has_target() { return instruction }
    Instruction { ..instruction, operand: u16(moved(instruction.operand, cut, words)) }
  })

  Image {
    code: relocated[..kept] + List.filled(max(words, 0), isa.pad) + relocated[cut..],
    routines: @routines.map(routine => {
      Routine { ..routine, start: moved(routine.start, cut, words) }
    }),
    tables: @tables.map(targets => targets.map(target => moved(target, cut, words))),
    entry: moved(@entry, cut, words),
  }
}

// The fewest words that would make the code a whole number of pages.
pub fn Image.fill_needed(self, page_words: Length) -> Size {
  claim (@code.size + result) % page_words == 0 and result < page_words

  // Memory is whole pages, so it always has room for the fill.
  claim if page_words.is_power_of_two() { result <= @spare_words() }

  @code.size.round_up(page_words) - @code.size
}

// Adds padding at the end of the code, which moves nothing.
pub fn Image.with_fill(self, words: Size) -> Image {
  require words <= @spare_words()
  claim is_filled(self, result) and is_same_program(self, result)
  claim result.padding() == @padding() + words
  claim result.code.size == @code.size + words

  Image { ..self, code: @code + List.filled(words, isa.pad) }
}
