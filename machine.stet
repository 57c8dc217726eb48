// A small register machine for string instructions. Its program is built by calls: ask for
// registers, emit instructions that name them, and run.

pub module

import ./meaning { Program, Run, State, Steps, Values }
import ./quick { Op }
import ./strand { Refusal, Strand }

// A register or a label belongs to the machine that made it. In another machine it names the one
// with the same number, and panics if there's none.
pub type StringRegister { internal index: Size }
pub type NumberRegister { internal index: Size }
pub type Label { internal index: Size }

// An instruction's result goes to its first register, which may also be one of its operands.
pub type Instruction =
  | copy_string(StringRegister, StringRegister)
  | join(StringRegister, StringRegister, StringRegister)                 // to, front, back
  | cut(StringRegister, StringRegister, NumberRegister, NumberRegister)  // to, string, start, end
  | char_at(StringRegister, StringRegister, NumberRegister)              // to, string, offset
  | decimal(StringRegister, NumberRegister)                              // The number's digits.
  | trim(StringRegister, StringRegister)
  | flatten(StringRegister)
  | size(NumberRegister, StringRegister)
  // to, string, needle, start. The result is -1 if there's no match.
  | find(NumberRegister, StringRegister, StringRegister, NumberRegister)
  | compare(NumberRegister, StringRegister, StringRegister)  // -1, 0 or 1
  | hash(NumberRegister, StringRegister)  // The hash's 64 bits, so it may be negative.
  | copy_number(NumberRegister, NumberRegister)
  | add(NumberRegister, NumberRegister, NumberRegister)
  | subtract(NumberRegister, NumberRegister, NumberRegister)
  | jump(Label)
  | jump_if_equal(NumberRegister, NumberRegister, Label)
  | jump_if_less(NumberRegister, NumberRegister, Label)
  // The rest go by characters.
  | length(NumberRegister, StringRegister)
  | index_to_offset(NumberRegister, StringRegister, NumberRegister)  // to, string, index
  | offset_to_index(NumberRegister, StringRegister, NumberRegister)  // to, string, offset
  | char_at_index(StringRegister, StringRegister, NumberRegister)  // to, string, index
  | cut_by_index(StringRegister, StringRegister, NumberRegister, NumberRegister)  // Like `cut`.
  | find_by_index(NumberRegister, StringRegister, StringRegister, NumberRegister)  // Like `find`.
  | code_point(NumberRegister, StringRegister, NumberRegister)  // to, string, index
  | from_code_point(StringRegister, NumberRegister)

// Whether a machine with this many of each has all that the instruction names.
internal fn Instruction.fits(self, strings: Size, numbers: Size, labels: Size) -> Bool {
  match self {
    :copy_string(s, t) | :trim(s, t) => max(s.index, t.index) < strings
    :join(s, t, u) => max(s.index, max(t.index, u.index)) < strings
    :cut(s, t, m, n) | :cut_by_index(s, t, m, n) =>
      max(s.index, t.index) < strings and max(m.index, n.index) < numbers
    :char_at(s, t, n) | :char_at_index(s, t, n) =>
      max(s.index, t.index) < strings and n.index < numbers
    :decimal(s, n) | :from_code_point(s, n) | :size(n, s) | :hash(n, s) | :length(n, s) =>
      s.index < strings and n.index < numbers
    :flatten(s) => s.index < strings
    :find(m, s, t, n) | :find_by_index(m, s, t, n) =>
      max(s.index, t.index) < strings and max(m.index, n.index) < numbers
    :index_to_offset(m, s, n) | :offset_to_index(m, s, n) | :code_point(m, s, n) =>
      s.index < strings and max(m.index, n.index) < numbers
    :compare(n, s, t) => max(s.index, t.index) < strings and n.index < numbers
    :copy_number(m, n) => max(m.index, n.index) < numbers
    :add(k, m, n) | :subtract(k, m, n) => max(k.index, max(m.index, n.index)) < numbers
    :jump(label) => label.index < labels
    :jump_if_equal(m, n, label) | :jump_if_less(m, n, label) =>
      max(m.index, n.index) < numbers and label.index < labels
  }
}

// Whether the code names only registers and labels that exist, and no label is past its end.
internal spec fn is_closed(
  code: [Instruction],
  labels: [Size?],
  strings: Size,
  numbers: Size,
) -> Bool {
  labels.size <= Size.largest()
    and (every instruction in code { instruction.fits(strings, numbers, labels.size) })
    and every label in labels { (label else 0) <= code.size }
}

fn from_another_machine() -> never { panic("a register or a label belongs to another machine") }

pub type Reason = refused(Refusal) | overflow | label_not_placed | not_a_character(Int)

// An instruction couldn't be carried out. `position` counts instructions from 0, as they were
// emitted.
pub data Fault { position: Size, reason: Reason }

Fault is Shown {
  fn text(self) -> LogLine {
    match @reason {
      :refused(refusal) => "instruction {@position}: {refusal}"
      :overflow => "instruction {@position}: the result doesn't fit in an Int"
      :label_not_placed => "instruction {@position}: its label hasn't been placed"
      :not_a_character(number) => "instruction {@position}: {number} isn't a character"
    }
  }
}

internal data Registers { strings: List<Strand> = [], numbers: List<Int> = [], max_size: Size }

internal spec fn values_of(strings: [Strand], numbers: [Int]) -> Values {
  Values { strings: strings.map(string => copy string.content()), numbers }
}

internal spec fn Registers.values(self) -> Values { values_of(@strings, @numbers) }

pub type Machine {
  registers: Registers,
  code: List<Instruction> = [],
  ops: List<Op> = [],  // One for each instruction.
  label_positions: List<Size?> = [],
  position: Size = 0,
}
  claim quick.stand_for(@ops, @code, @label_positions) and @position <= @code.size
  claim is_closed(@code, @label_positions, @registers.strings.size, @registers.numbers.size)

pub spec fn Machine.program(self) -> Program {
  Program { code: @code, label_positions: @label_positions, max_size: @registers.max_size }
}

pub spec fn Machine.state(self) -> State {
  State { values: @registers.values(), position: @position }
}

// Whether `fault` says just why the machine can't go on, and where.
pub spec fn Machine.has_fault(self, fault: Fault) -> Bool {
  fault.position == @position and @program().fault_in(@state()) == fault.reason
}

pub type Progress = finished | paused

// No join may make a string of over `max_size` bytes. A few dozen joins can describe more text than
// there's memory to flatten, so set it if you don't trust the script.
pub fn Machine.new(max_size: Size = strand.max_size) -> Machine {
  claim result.program() == Program { code: [], label_positions: [], max_size }
  claim result.state() == State { values: Values { strings: [], numbers: [] }, position: 0 }

  Machine { registers: Registers { max_size } }
}

pub fn Machine.new_string(edit self, text: Str = "") -> StringRegister {
  spec was = (old self).state().values

  claim result.index == was.strings.size
  claim @state().values == Values { ..was, strings: was.strings + [copy text.bytes] }
  claim @program() == (old self).program() and @position == old @position

  @registers.strings.push(Strand(text))
  StringRegister { index: @registers.strings.size - 1 }
}

pub fn Machine.new_number(edit self, value: Int = 0) -> NumberRegister {
  spec was = (old self).state().values

  claim result.index == was.numbers.size
  claim @state().values == Values { ..was, numbers: was.numbers + [value] }
  claim @program() == (old self).program() and @position == old @position

  @registers.numbers.push(value)
  NumberRegister { index: @registers.numbers.size - 1 }
}

// Returns what a register holds, to read or to assign.
pub fn Machine.string(self, register: StringRegister) -> edit Strand { @registers.string(register) }
pub fn Machine.number(self, register: NumberRegister) -> edit Int { @registers.number(register) }

fn Registers.string(self, register: StringRegister) -> edit Strand { @strings[register.index] }
fn Registers.number(self, register: NumberRegister) -> edit Int { @numbers[register.index] }

// Adds an instruction to the end of the program.
pub fn Machine.emit(edit self, instruction: Instruction) {
  claim @program() == Program { ..(old self).program(), code: old @code + [instruction] }
  claim @state() == (old self).state()
  claim never panics except [from_another_machine]
  claim before from_another_machine() {
    not instruction.fits(
      old @registers.strings.size,
      old @registers.numbers.size,
      old @label_positions.size,
    )
  }

  if not instruction.fits(@registers.strings.size, @registers.numbers.size, @label_positions.size) {
    from_another_machine()
  }

  @code.push(instruction)
  @ops.push(:unprepared)
}

// Returns a label, which jumps may name before it's placed.
pub fn Machine.new_label(edit self) -> Label {
  spec was = (old self).program()

  claim result.index == was.label_positions.size
  claim @program() == Program { ..was, label_positions: was.label_positions + [none] }
  claim @state() == (old self).state()

  @label_positions.push(none)
  Label { index: @label_positions.size - 1 }
}

// Makes `label` stand for the next instruction that's emitted. A label is placed only once.
pub fn Machine.place(edit self, label: Label) {
  require @label_positions[label.index] is none

  spec label_positions = (old @label_positions).with_item_at(label.index, old @code.size)
  claim @program() == Program { ..(old self).program(), label_positions }
  claim @state() == (old self).state()

  @label_positions[label.index] = @code.size
}

// Runs from where the machine last stopped to the end of the program. After a fault it stays at
// that instruction, which has changed nothing.
pub fn Machine.run(edit self) fails Fault {
  spec program = (old self).program()
  spec start = (old self).state()

  claim never panics except ["deep recursion"]
  claim @program() == program
  claim any steps: Steps { program.after(start, steps.count) == @state() }
  claim if succeeds { @state().position == program.code.size }
  claim if fails fault { @has_fault(fault) }

  var progress: ProofOnly<Run> = proof_only(Run { program, start, steps: 0 })
  loop {
    invariant @program() == program and progress.program == program and progress.start == start

    // The machine is where the program's meaning says that it should be after that many steps.
    invariant progress.is_at(@state())

    @position = quick.run(@ops, @position, edit @registers, edit progress)
    if @position == @code.size { return }
    @step()
    progress = proof_only(Run { ..progress, steps: progress.steps + 1 })
  }
}

// Like `run`, but pauses after `steps` instructions, so that a script can't loop forever.
pub fn Machine.run_for(edit self, steps: Size) -> Progress fails Fault {
  spec program = (old self).program()
  spec start = (old self).state()

  claim never panics except ["deep recursion"]
  claim @program() == program
  claim any taken in 0..=steps {
    program.after(start, taken) == @state() and (succeeds or taken < steps)
  }

  claim if succeeds {
    (result == :finished) == (@state().position == program.code.size)
  }

  claim terminates
  claim if succeeds and result == :paused { program.after(start, steps) == @state() }
  claim if fails fault { @has_fault(fault) }

  var left: Int = steps, progress: ProofOnly<Run> = proof_only(Run { program, start, steps: 0 })
  loop {
    invariant @program() == program and progress.program == program and progress.start == start
    invariant progress.is_at(@state()) and progress.steps == steps - left and left >= 0
    decreases left

    @position = quick.run_for(@ops, @position, edit @registers, edit left, edit progress)
    if @position == @code.size or left == 0 { break }
    @step()
    progress = proof_only(Run { ..progress, steps: progress.steps + 1 })
    left -= 1
  }

  if @position == @code.size { :finished } else { :paused }
}

// Runs one instruction the plain way, and prepares it so that the fast loop can run it next time.
fn Machine.step(edit self) fails Fault {
  proved require @position < @code.size
  claim @program() == (old self).program()
  claim if succeeds { @program().next((old self).state()) == @state() }
  claim if fails fault { @state() == (old self).state() and @has_fault(fault) }

  if @ops[@position] is :unprepared {
    @ops[@position] = quick.prepare(@code[@position..], @label_positions)
  }

  jump = @registers.execute(@code[@position]) catch e {
    match e {
      Refusal(refusal) => fail @fault(:refused(refusal))
      Reason(reason) => fail @fault(reason)
    }
  }

  @position = match jump {
    some(label) => @label_positions[label.index] else fail @fault(:label_not_placed)
    none => @position + 1
  }
}

fn Machine.fault(self, reason: Reason) -> Fault { Fault { position: @position, reason } }

// Goes back to the first instruction. The registers keep their values.
pub fn Machine.rewind(edit self) {
  claim @program() == (old self).program()
    and @state() == State { ..(old self).state(), position: 0 }

  @position = 0
}

// Returns the label to go on from, if the instruction jumps.
inline fn Registers.execute(edit self, instruction: Instruction) -> Label? fails Refusal | Reason {
  proved require instruction.fits(@strings.size, @numbers.size, Size.largest())

  spec was = (old self).values()
  spec objection = was.objection(instruction, old @max_size)

  claim succeeds == (objection is none) and @max_size == old @max_size
  claim if succeeds {
    @values() == was.after(instruction) and result == was.jump(instruction)
  }

  claim if fails { @values() == was }
  claim if fails Refusal(refusal) { objection == Reason.refused(refusal) }
  claim if fails Reason(reason) { objection == reason }

  match instruction {
    :copy_string(to, from) => @string(to) = @string(from)
    :join(to, front, back) => @join(to, front, back)
    :cut(to, from, start, end) => @string(to) = @string(from).slice(@number(start), @number(end))
    :char_at(to, from, at) => {
      character = @string(from).char_at(@number(at))
      proof meaning.is_character_at(@string(from).content(), @number(at), character)
      @string(to) = Strand("{character}")
    }
    :decimal(to, from) => @string(to) = Strand("{@number(from)}")
    :trim(to, from) => @string(to) = @string(from).trim()
    :flatten(string) => @string(string).flatten()
    :size(to, from) => @number(to) = @string(from).size()
    :find(to, from, needle, start) => {
      @number(to) = @string(from).find(@string(needle), @number(start)) else -1
    }
    :compare(to, a, b) => @number(to) = @string(a).compare(@string(b))
    :hash(to, from) => @number(to) = Int.wrap(@string(from).hash())
    :copy_number(to, from) => @number(to) = @number(from)
    :add(to, a, b) => @number(to) = @number(a).checked_add(@number(b)) else fail Reason.overflow
    :subtract(to, a, b) =>
      @number(to) = @number(a).checked_sub(@number(b)) else fail Reason.overflow
    :jump(label) => return label
    :jump_if_equal(a, b, label) => if @number(a) == @number(b) { return label }
    :jump_if_less(a, b, label) => if @number(a) < @number(b) { return label }
    :length(to, from) => @number(to) = @string(from).length()
    :index_to_offset(to, from, index) => @number(to) = @string(from).index_to_offset(@number(index))
    :offset_to_index(to, from, at) => @number(to) = @string(from).offset_to_index(@number(at))
    :char_at_index(to, from, index) => {
      character = @string(from).char_at_index(@number(index))
      @string(to) = Strand("{character}")
    }
    :cut_by_index(to, from, start, end) => {
      @string(to) = @string(from).slice_by_index(@number(start), @number(end))
    }
    :find_by_index(to, from, needle, start) => {
      @number(to) = @string(from).find_by_index(@string(needle), @number(start)) else -1
    }
    :code_point(to, from, index) => @number(to) = Int(@string(from).char_at_index(@number(index)))
    :from_code_point(to, from) => @string(to) = Strand("{character_of(@number(from))}")
  }

  none
}

fn character_of(number: Int) -> Char fails Reason {
  code = u32.of(number) else fail :not_a_character(number)
  Char.of(code) else fail :not_a_character(number)
}

// If the result replaces an operand, that one grows in place and its ends aren't copied.
fn Registers.join(edit self, to: StringRegister, front: StringRegister, back: StringRegister) {
  proved require max(to.index, max(front.index, back.index)) < @strings.size

  if @string(front).size() + @string(back).size() > @max_size { fail Refusal.too_long(@max_size) }

  if to == front {
    @string(to).append(@string(back))
  } else if to == back {
    @string(to).prepend(@string(front))
  } else {
    @string(to) = @string(front).join(@string(back))
  }
}
