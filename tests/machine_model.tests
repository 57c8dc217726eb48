// Runs programs on the machine, beside a plain one that has Texts and takes one step at a time.
import random
import xxh

import ../machine { Fault, Instruction, Label, Machine, NumberRegister, Reason, StringRegister }
import ./samples

const white_space = ascii_set(samples.white_space)

data Plain {
  strings: List<Text>,
  numbers: List<Int>,
  max_size: Int,
  code: List<Instruction> = [],
  labels: List<Int?> = [],
  position: Int = 0,
}

fn Plain.text(self, register: StringRegister) -> edit Text { @strings[register.index] }
fn Plain.number(self, register: NumberRegister) -> edit Int { @numbers[register.index] }

fn check_offset(text: Str, at: Int) fails Reason {
  if not 0 <= at <= text.size { fail :refused(:out_of_range(at)) }
  if not text.is_boundary(at) { fail :refused(:inside_character(at)) }
}

fn offset_of(text: Str, index: Int) -> Int fails Reason {
  length = text.char_count()
  if index < -length or index > length { fail :refused(:index_out_of_range(index)) }
  text.first_chars(if index < 0 { length + index } else { index }).size
}

fn char_of(text: Str, index: Int) -> Char fails Reason {
  text[offset_of(text, index)..].chars.first() else fail :refused(:index_out_of_range(index))
}

// Returns the label that the instruction jumps to, if it does.
fn Plain.execute(edit self, instruction: Instruction) -> Label? fails Reason {
  match instruction {
    :copy_string(to, from) => @text(to) = copy @text(from)
    :join(to, a, b) => {
      if @text(a).size + @text(b).size > @max_size { fail :refused(:too_long(@max_size)) }
      @text(to) = @text(a) + @text(b)
    }
    :cut(to, from, start, end) => {
      check_offset(@text(from), @number(start))
      check_offset(@text(from), @number(end))
      if @number(end) < @number(start) { fail :refused(:ends_before_start) }
      @text(to) = copy @text(from)[@number(start)..@number(end)]
    }
    :char_at(to, from, at) => {
      check_offset(@text(from), @number(at))
      if @number(at) == @text(from).size { fail :refused(:out_of_range(@number(at))) }
      @text(to) = copy @text(from)[@number(at)..].first_chars(1)
    }
    :decimal(to, from) => @text(to) = "{@number(from)}"
    :trim(to, from) => @text(to) = copy @text(from).trim_chars(white_space)
    :flatten(_) => {}
    :size(to, from) => @number(to) = @text(from).size
    :find(to, from, needle, start) => {
      at = @number(start)
      check_offset(@text(from), at)
      @number(to) = @text(from).bytes[at..].find_bytes(@text(needle)).map(it => at + it) else -1
    }
    :compare(to, a, b) => @number(to) = Int(@text(a) > @text(b)) - Int(@text(a) < @text(b))
    :hash(to, from) => @number(to) = Int.wrap(xxh.xxh64(@text(from), 0))
    :copy_number(to, from) => @number(to) = @number(from)
    :add(to, a, b) => @number(to) = @number(a).checked_add(@number(b)) else fail :overflow
    :subtract(to, a, b) => @number(to) = @number(a).checked_sub(@number(b)) else fail :overflow
    :jump(label) => return label
    :jump_if_equal(a, b, label) => if @number(a) == @number(b) { return label }
    :jump_if_less(a, b, label) => if @number(a) < @number(b) { return label }
    :length(to, from) => @number(to) = @text(from).char_count()
    :index_to_offset(to, from, index) => @number(to) = offset_of(@text(from), @number(index))
    :offset_to_index(to, from, at) => {
      check_offset(@text(from), @number(at))
      @number(to) = @text(from)[..@number(at)].char_count()
    }
    :char_at_index(to, from, index) => @text(to) = "{char_of(@text(from), @number(index))}"
    :cut_by_index(to, from, start, end) => {
      first = offset_of(@text(from), @number(start))
      last = offset_of(@text(from), @number(end))
      if last < first { fail :refused(:ends_before_start) }
      @text(to) = copy @text(from)[first..last]
    }
    :find_by_index(to, from, needle, start) => {
      at = offset_of(@text(from), @number(start))
      found = @text(from)[at..].find_bytes(@text(needle))
      @number(to) = found.map(it => @text(from)[..at + it].char_count()) else -1
    }
    :code_point(to, from, index) => @number(to) = Int(char_of(@text(from), @number(index)))
    :from_code_point(to, from) => {
      code = @number(from)
      if code < 0 or 0xd800 <= code <= 0xdfff or code > 0x10_ffff { fail :not_a_character(code) }
      @text(to) = "{Char(u32(code))}"
    }
  }

  none
}

type Outcome = finished | paused | fault(Fault)

fn Plain.run_for(edit self, steps: Int) -> Outcome {
  for _ in 0..steps {
    if @position == @code.size { break }
    jump = @execute(copy @code[@position]) catch reason {
      return :fault(Fault { position: @position, reason })
    }

    @position = match jump {
      some(label) => @labels[label.index]
        else return :fault(Fault { position: @position, reason: :label_not_placed })
      none => @position + 1
    }
  }

  if @position == @code.size { :finished } else { :paused }
}

// Both machines, and the registers and labels that they have.
data Pair {
  machine: Machine,
  plain: Plain,
  strings: List<StringRegister>,
  numbers: List<NumberRegister>,
  labels: List<Label> = [],
}

fn Pair.new(texts: [Text], values: [Int], max_size: Size) -> Pair {
  var machine = Machine.new(max_size)
  strings = texts.map(text => machine.new_string(text))
  numbers = values.map(value => machine.new_number(value))
  Pair {
    machine,
    plain: Plain { strings: copy texts, numbers: copy values, max_size },
    strings,
    numbers,
  }
}

fn Pair.emit(edit self, instructions: [Instruction]) {
  for instruction in instructions { @machine.emit(instruction) }
  @plain.code.extend(instructions)
}

fn Pair.new_label(edit self) -> Label {
  @plain.labels.push(none)
  @machine.new_label()
}

fn Pair.place(edit self, label: Label) {
  @machine.place(label)
  @plain.labels[label.index] = @plain.code.size
}

// Runs both, and checks that they end alike. The machine has no budget if it's known not to need
// one.
fn Pair.run(edit self, steps: Int, prefers_budget: Bool) -> Outcome {
  expected = @plain.run_for(steps)
  outcome: Outcome = {
    if expected == :paused or prefers_budget {
      if @machine.run_for(steps) == :paused { :paused } else { :finished }
    } else {
      @machine.run()
      :finished
    }
  } catch fault {
    :fault(fault)
  }

  expect outcome == expected
  expect @strings.map(it => @machine.string(it).text()) == @plain.strings
  expect @numbers.map(it => @machine.number(it)) == @plain.numbers
  outcome
}

fn Pair.rewind(edit self) {
  @machine.rewind()
  @plain.position = 0
}

fn random_text(edit rng: random.Rng, size: Int) -> Text {
  var text = ""
  while text.size < size {
    text.add(
      ["a", "a", "a", "a", "b", ",", "\0", "é", "€", "😀", " ", "\n", "\u{b}"][rng.below(13)]
    )
  }

  text
}

// Returns an instruction, or a few that scripts often have together. Most leave the first three
// numbers alone, so that those stay 0, 1 and a small number.
fn random_code(edit rng: random.Rng, pair: Pair) -> List<Instruction> {
  [s, t, u] = List.filled_by(3, _ => pair.strings[rng.below(pair.strings.size)]) else panic("three")
  [m, n] = List.filled_by(2, _ => pair.numbers[rng.below(pair.numbers.size)]) else panic("two")
  (zero, one, small) = (pair.numbers[0], pair.numbers[1], pair.numbers[rng.below(3)])
  to = pair.numbers[3 + rng.below(pair.numbers.size - 3)]
  label = pair.labels[rng.below(pair.labels.size)]
  match rng.below(31) {
    0 => [:copy_string(s, t)]
    1 => [:join(s, t, u)]
    2 | 3 => [:join(s, s, t)]
    4 | 5 => [:join(s, t, u), :copy_string(t, s)]
    6 => [:cut(s, t, small, n)]
    7 => [:size(to, s), :subtract(to, to, small), :cut(s, s, zero, to)]
    8 => [:find(to, s, t, small), :cut(u, s, small, to)]
    9 => [:char_at(s, t, n)]
    10 => [:char_at(s, t, small)]
    11 => [:decimal(s, n)]
    12 => [:flatten(s)]
    13 => [:find(to, s, t, n)]
    14 => [
      :compare(to, s, t),
      :jump_if_equal([to, m][rng.below(2)], [zero, to, n][rng.below(3)], label),
    ]
    15 => [:hash(to, s)]
    16 => [:copy_number(to, n)]
    17 => [:add(to, m, n)]
    18 => [:subtract(to, m, n)]
    19 => [:add(to, to, one), :jump_if_less(to, n, label)]
    20 => [:length(to, s)]
    21 => [:subtract(to, small, n), :index_to_offset(to, s, to)]
    22 => [:offset_to_index(to, s, n)]
    23 => [:subtract(to, one, small), :char_at_index(s, t, to)]
    24 => [:cut_by_index(s, t, m, n)]
    25 => [:subtract(to, zero, small), :cut_by_index(s, t, one, to)]
    26 => [:find_by_index(to, s, t, n)]
    27 => [:code_point(to, s, small), :from_code_point(t, to)]
    28 => [:from_code_point(s, n)]
    29 => [:trim(s, t)]
    else => [:jump(label)]
  }
}

test "random programs end as they do on a plain machine, wherever they pause" (seed: u64) {
  set_time_limit(120s)
  var rng = random.new(seed)
  for _ in 0..12 {
    texts =
      List.filled_by(4, _ => random_text(edit rng, [0, 1, 1, 7, 16, 70, 500, 1100][rng.below(8)]))
    values: List<Int> = [
      0,
      1,
      rng.below(20),
      rng.below(200),
      99_999_990 + rng.below(20),
      Int.max_value(),
    ]
    var pair = Pair(texts, values, [20, 90, 1200, 6000, 6000][rng.below(5)])
    pair.labels = List.filled_by(3, _ => pair.new_label())

    // The program grows between runs, so a label may be placed after a jump to it has run.
    for part in 0..6 {
      for instruction in random_code(edit rng, pair) {
        if rng.below(4) == 0 and pair.plain.labels[part % 3] is none {
          pair.place(pair.labels[part % 3])
        }

        pair.emit([instruction])
      }

      for _ in 0..5 {
        if pair.run(rng.below(40), rng.below(2) == 0) != :paused { pair.rewind() }
      }
    }
  }
}

test "reading on through a string sees each thing that's put in its register" {
  set_time_limit(120s)
  var rng = random.new(1)
  (first, second) = (random_text(edit rng, 1500), "x".repeat(700))
  var pair = Pair([first, first, second, "", ""], [0, 0, 0, 600, 690], 100_000)
  [source, original, other, letter, out] = copy pair.strings else panic("five strings")
  [at, width, zero, end, size] = copy pair.numbers else panic("five numbers")
  again = pair.new_label()
  pair.place(again)
  pair.emit([:char_at(letter, source, at), :size(width, letter), :join(out, out, letter)])
  pair.emit(match each(0..5) {
    0 => [:join(source, source, letter)]
    1 => [:copy_string(source, other)]
    2 => [:cut(source, other, zero, size)]
    3 => [:trim(source, other)]
    else => [:join(source, other, letter), :copy_string(other, source)]
  })

  pair.emit([:char_at(letter, source, at), :join(out, out, letter), :copy_string(source, original)])
  pair.emit([:add(at, at, width), :jump_if_less(at, end, again)])
  expect pair.run(10_000, each(false, true)) == :finished
}
