// What the machine's instructions mean, on plain lists of bytes. The claims in machine.stet are
// written in these terms. None of this is compiled.

pub module

import xxh

import ./forms/chars { length_of }
import ./machine { Instruction, Label, NumberRegister, Reason, StringRegister }
import ./strand {
  char_index_refusal, char_refusal, index_refusal, is_absent, offset_of, offset_refusal, order_of,
  part_refusal, range_refusal, trimmed,
}

// What the registers hold. A string is just its bytes, with no form.
pub spec data Values { strings: List<List<u8>>, numbers: List<Int> }

pub spec fn Values.string(self, register: StringRegister) -> [u8] {
  @strings.get(register.index) else []
}

pub spec fn Values.number(self, register: NumberRegister) -> Int {
  Int.wrap(@numbers.get(register.index) else 0)
}

pub spec fn Values.with_string(self, register: StringRegister, text: [u8]) -> Values {
  if register.index >= @strings.size { return self }
  Values { ..self, strings: @strings.with_item_at(register.index, text) }
}

pub spec fn Values.with_number(self, register: NumberRegister, number: Int) -> Values {
  if register.index >= @numbers.size { return self }
  Values { ..self, numbers: @numbers.with_item_at(register.index, number) }
}

// Why `instruction` can't be carried out, if it can't.
pub spec fn Values.objection(self, instruction: Instruction, max_size: Size) -> Reason? {
  match instruction {
    :join(_, front, back) => {
      size = @string(front).size + @string(back).size
      if size > max_size { return :refused(:too_long(max_size)) }
      if size > strand.max_size { return :refused(:too_long(strand.max_size)) }
    }
    :cut(_, from, start, end) => if range_refusal(@string(from), @number(start), @number(end))
        is some(refusal) {
      return :refused(refusal)
    }
    :char_at(_, from, at) => if char_refusal(@string(from), @number(at)) is some(refusal) {
      return :refused(refusal)
    }
    :find(_, from, _, at) | :offset_to_index(_, from, at) => {
      return :refused(try offset_refusal(@string(from), @number(at)))
    }
    :find_by_index(_, from, _, index) | :index_to_offset(_, from, index) => {
      return :refused(try index_refusal(@string(from), @number(index)))
    }
    :char_at_index(_, from, index) | :code_point(_, from, index) => {
      return :refused(try char_index_refusal(@string(from), @number(index)))
    }
    :cut_by_index(_, from, start, end) => {
      return :refused(try part_refusal(@string(from), @number(start), @number(end)))
    }
    :from_code_point(_, from) => if not is_character(@number(from)) {
      return :not_a_character(@number(from))
    }
    :add(_, a, b) => if not fits_an_int(@number(a) + @number(b)) { return :overflow }
    :subtract(_, a, b) => if not fits_an_int(@number(a) - @number(b)) { return :overflow }
    else => {}
  }

  none
}

// The gap is for the surrogates.
spec fn is_character(number: Int) -> Bool { 0 <= number < 55_296 or 57_343 < number <= 1_114_111 }

spec fn fits_an_int(number: Int) -> Bool { Int.min_value() <= number <= Int.max_value() }

// The registers after `instruction`, if there's no objection to it.
pub spec fn Values.after(self, instruction: Instruction) -> Values {
  match instruction {
    :copy_string(to, from) => @with_string(to, @string(from))
    :join(to, front, back) => @with_string(to, @string(front) + @string(back))
    :cut(to, from, start, end) =>
      @with_string(to, part_of(@string(from), @number(start), @number(end)))
    :char_at(to, from, at) => @with_string(to, character_at(@string(from), @number(at)))
    :decimal(to, from) => @with_string(to, signed_decimal(@number(from)))
    :trim(to, from) => @with_string(to, trimmed(@string(from)))
    :size(to, from) => @with_number(to, @string(from).size)
    :find(to, from, needle, start) =>
      @with_number(to, first_match(@string(from), @string(needle), @number(start)))
    :compare(to, a, b) => @with_number(to, order_of(@string(a), @string(b)))
    :hash(to, from) => @with_number(to, Int.wrap(xxh.xxh64_spec(@string(from), 0)))
    :copy_number(to, from) => @with_number(to, @number(from))
    :add(to, a, b) => @with_number(to, @number(a) + @number(b))
    :subtract(to, a, b) => @with_number(to, @number(a) - @number(b))
    :length(to, from) => @with_number(to, length_of(@string(from)))
    :index_to_offset(to, from, index) => @with_number(to, @offset(from, index))
    :offset_to_index(to, from, at) => @with_number(to, index_of(@string(from), @number(at)))
    :char_at_index(to, from, index) =>
      @with_string(to, character_at(@string(from), @offset(from, index)))
    :cut_by_index(to, from, start, end) =>
      @with_string(to, part_of(@string(from), @offset(from, start), @offset(from, end)))
    :find_by_index(to, from, needle, start) => {
      at = first_match(@string(from), @string(needle), @offset(from, start))
      @with_number(to, if at == -1 { -1 } else { index_of(@string(from), at) })
    }
    :code_point(to, from, index) =>
      @with_number(to, code_point_at(@string(from), @offset(from, index)))
    :from_code_point(to, from) => @with_string(to, encoded(@number(from)))
    :flatten(_) | :jump(_) | :jump_if_equal(_, _, _) | :jump_if_less(_, _, _) => self
  }
}

// The label that `instruction` jumps to, if it does.
pub spec fn Values.jump(self, instruction: Instruction) -> Label? {
  match instruction {
    :jump(label) => label
    :jump_if_equal(a, b, label) if @number(a) == @number(b) => label
    :jump_if_less(a, b, label) if @number(a) < @number(b) => label
    else => none
  }
}

spec fn Values.offset(self, string: StringRegister, index: NumberRegister) -> Int {
  offset_of(@string(string), @number(index))
}

spec fn index_of(text: [u8], at: Int) -> Int { length_of(part_of(text, 0, at)) }

spec fn part_of(text: [u8], start: Int, end: Int) -> [u8] {
  if 0 <= start <= end <= text.size { text[start..end] } else { [] }
}

pub spec fn character_at(text: [u8], at: Int) -> [u8] {
  if 0 <= at < text.size { part_of(text, at, at + utf8_width(text[at])) } else { [] }
}

spec fn code_point_at(text: [u8], at: Int) -> Int {
  if 0 <= at < text.size and utf8_whole(text, at) { utf8_point(text, at) } else { 0 }
}

spec fn encoded(code_point: Int) -> [u8] {
  if is_character(code_point) { "{Char(u32(code_point))}".bytes } else { [] }
}

// The first offset from `start` on at which `needle` occurs, or -1.
pub spec fn first_match(text: [u8], needle: [u8], start: Int) -> Int {
  claim result == -1 or (start <= result and appears_at(text, needle, result))
  claim is_absent(text, needle, start, if result == -1 { text.size + 1 } else { result })
  decreases max(text.size + 1 - start, 0)

  if start > text.size { return -1 }
  if appears_at(text, needle, start) { start } else { first_match(text, needle, start + 1) }
}

pub spec data Program { code: List<Instruction>, label_positions: List<Size?>, max_size: Int }
  where 0 <= max_size <= Size.largest()

pub spec fn Program.position_of(self, label: Label) -> Int? {
  if @label_positions.get(label.index) is some(placed) and placed is some(position) {
    position
  } else {
    none
  }
}

pub spec data State { values: Values, position: Int }

// Why the instruction that `state` is at can't be carried out, if it can't.
pub spec fn Program.fault_in(self, state: State) -> Reason? {
  instruction = @code.get(state.position) else return none
  if state.values.objection(instruction, @max_size) is some(reason) { return reason }
  if state.values.jump(instruction) is some(label) and @position_of(label) is none {
    return :label_not_placed
  }

  none
}

// The state after one instruction. It's none at the end of the program, and at a fault.
pub spec fn Program.next(self, state: State) -> State? {
  instruction = @code.get(state.position) else return none
  if @fault_in(state) is not none { return none }
  position = match state.values.jump(instruction) {
    some(label) => try @position_of(label)
    none => state.position + 1
  }

  State { values: state.values.after(instruction), position }
}

// The state after `steps` instructions, if the program gets that far.
pub spec fn Program.after(self, start: State, steps: Int) -> State? {
  decreases max(steps, 0)

  if steps <= 0 { return start }
  @next(try @after(start, steps - 1))
}

// A number of steps, which needn't fit in an Int.
pub spec data Steps { count: Int }

// How far a run has got. The code hands one of these along, for its proofs alone.
internal spec data Run { program: Program, start: State, steps: Int }

internal spec fn Run.is_at(self, state: State) -> Bool {
  @steps >= 0 and @program.after(@start, @steps) == state
}

internal proof fn is_character_at(text: [u8], at: Int, character: Char) {
  require appears_at(text, "{character}", at)
  claim character_at(text, at) == "{character}" and at < text.size and text.is_boundary(at)
}
