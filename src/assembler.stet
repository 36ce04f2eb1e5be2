// Turns Lark assembly into an image. Routines are packed in order, and the program starts at main.
//
//   table handlers on_data on_ack   ; the routines that a dispatch chooses among
//   routine main
//   again:                          ; a label is local to its routine
//     in r1, 0
//     dispatch r1, handlers
//     jump again
import ./image { Image, Routine }
import ./input_text { Mistake, each_line, parse_u16 }
import ./isa { Address, Instruction, Opcode, Register }

// A line that isn't blank, split into its first word and the rest.
type Statement { line: Int, keyword: Text, arguments: List<Text> }

fn Statement.mistake(self, message: Str) -> Mistake { Mistake { line: @line, message } }

// A label's scope is the index of its routine.
type Scope = routines | tables | labels(Int)

// What the first pass finds: what each name stands for, and the statements that use names.
type Outline {
  names: Map<(Scope, Text), Address> = Map(),
  routine_starts: List<(Text, Address)> = [],
  tables: List<Statement> = [],
  instructions: List<(Statement, Scope)> = [],
}

pub fn assemble(source: Str) -> Image fails Mistake {
  var outline = Outline {}
  each_line(source, (line, content) => {
    words = content.replace(",", " ").words().map(word => copy word)
    keyword = words.first() else return
    outline.add(Statement { line, keyword, arguments: copy words[1..] })
  })

  routines = outline.routines()
  code = outline.instructions.map(((statement, labels)) => outline.instruction(statement, labels))
  tables = outline.tables.map(statement => outline.table_entries(statement))
  entry = outline.names.get((:routines, "main"))
    else fail Mistake { line: none, message: "there's no routine named main" }

  Image.new(code, routines, tables, entry) catch flaw {
    fail Mistake { line: none, message: flaw.text() }
  }
}

fn Outline.add(edit self, statement: Statement) fails Mistake {
  if statement.keyword == "table" {
    [name, _, ..] =
      statement.arguments else fail statement.mistake("expected table NAME ROUTINE...")
    index = Address.of(@tables.size) else fail statement.mistake("there are too many tables")
    @define(statement, :tables, name, index)
    @tables.push(statement)
    return
  }

  here = Address.of(@instructions.size) else fail statement.mistake("Lark's memory is full")
  labels = Scope.labels(@routine_starts.size - 1)
  if statement.keyword == "routine" {
    [name] = statement.arguments else fail statement.mistake("expected routine NAME")
    @define(statement, :routines, name, here)
    @routine_starts.push((name, here))
  } else if @routine_starts.is_empty() {
    fail statement.mistake("this comes before the first routine")
  } else if statement.keyword.strip_suffix(":") is some(label) {
    if statement.arguments.size > 0 { fail statement.mistake("a label needs a line of its own") }
    @define(statement, labels, label, here)
  } else {
    @instructions.push((statement, labels))
  }
}

fn Outline.define(edit self, statement: Statement, scope: Scope, name: Str, value: Address) {
  if not image.is_name(name) { fail statement.mistake("{name} isn't a valid name") }
  if @names.has((scope, name)) { fail statement.mistake("{name} is already defined") }
  @names[(scope, name)] = value
}

fn Outline.look_up(self, statement: Statement, scope: Scope, name: Str) -> Address {
  @names.get((scope, name)) else fail statement.mistake(match scope {
    :routines => "there's no routine named {name}"
    :tables => "there's no table named {name}"
    :labels(_) => "this routine has no label named {name}"
  })
}

fn Outline.routines(self) -> List<Routine> {
  var routines = List<Routine>()
  for index, (name, start) in @routine_starts {
    end = if @routine_starts.get(index + 1) is some((_, next)) { next } else { @instructions.size }
    size = image.Length.of(end - start) else fail Mistake { line: none, message: "{name} is empty" }
    routines.push(Routine { name, start, size })
  }

  routines
}

fn Outline.table_entries(self, statement: Statement) -> List<Address> {
  statement.arguments[1..].map(name => @look_up(statement, :routines, name))
}

fn Outline.instruction(self, statement: Statement, labels: Scope) -> Instruction {
  opcode = Opcode.all.first_where(each => each.mnemonic == statement.keyword and each != :pad)
    else fail statement.mistake("{statement.keyword} isn't an instruction")

  arguments = statement.arguments
  count = opcode.registers + Int(opcode.operand != :unused)
  if arguments.size != count {
    fail statement.mistake("{opcode.mnemonic} takes {count.with_noun("operand", "operands")}")
  }

  Instruction {
    opcode,
    a: if opcode.registers >= 1 { statement.register(arguments[0]) } else { 0 },
    b: if opcode.registers >= 2 { statement.register(arguments[1]) } else { 0 },
    operand: match opcode.operand {
      :unused => 0
      :number => parse_u16(arguments[count - 1], statement.line)
      :label => u16(@look_up(statement, labels, arguments[count - 1]))
      :routine => u16(@look_up(statement, :routines, arguments[count - 1]))
      :dispatch_table => u16(@look_up(statement, :tables, arguments[count - 1]))
    },
  }
}

fn Statement.register(self, word: Str) -> Register {
  if word.strip_prefix("r")?.parse_digits(10) is some(number) and number < 16 { return u8(number) }
  fail @mistake("{word} isn't a register from r0 to r15")
}
