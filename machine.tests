import xxh

// Runs the machine, and returns how its fault is printed, if it has one.
fn fault_message(edit machine: Machine) -> Text? {
  machine.run() catch fault { return "{fault}" }
  none
}

test "a join may put its result in any register, and changes only that one" {
  texts = ["a", "é", "€"].map(text => text.repeat(each(1, 40, 600)))
  (to, front, back) = (each(0..3), each(0..3), each(0..3))
  var machine = Machine.new()
  registers = texts.map(text => machine.new_string(text))
  machine.emit(:join(registers[to], registers[front], registers[back]))
  machine.run()
  for index, register in registers {
    expected = if index == to { texts[front] + texts[back] } else { texts[index] }
    expect machine.string(register).text() == expected
  }
}

test "instructions search, cut and measure" {
  var machine = Machine.new()
  line = machine.new_string("café=crème")
  (sign, key, letter) = (machine.new_string("="), machine.new_string(), machine.new_string())
  (zero, at, size) = (machine.new_number(), machine.new_number(), machine.new_number())
  missing = machine.new_number()
  machine.emit(:find(at, line, sign, zero))
  machine.emit(:cut(key, line, zero, at))
  machine.emit(:size(size, line))
  machine.emit(:char_at(letter, line, machine.new_number(3)))
  machine.emit(:find(missing, line, key, at))
  machine.run()
  expect [key, letter].map(it => machine.string(it).text()) == ["café", "é"]
  expect [at, size, missing].map(it => machine.number(it)) == [5, 12, -1]
}

test "a flattened copy compares and hashes like its rope" {
  half = "ab".repeat(300)
  var machine = Machine.new()
  (part, joined, flat) = (machine.new_string(half), machine.new_string(), machine.new_string())
  results = List.filled_by(5, _ => machine.new_number(9))
  machine.emit(:join(joined, part, part))
  machine.emit(:copy_string(flat, joined))
  machine.emit(:flatten(flat))
  machine.emit(:compare(results[0], part, joined))
  machine.emit(:compare(results[1], flat, joined))
  machine.emit(:compare(results[2], flat, part))
  machine.emit(:hash(results[3], joined))
  machine.emit(:hash(results[4], flat))
  machine.run()
  hash = Int.wrap(xxh.xxh64(half + half, 0))
  expect results.map(it => machine.number(it)) == [-1, 0, 1, hash, hash]
  expect machine.string(joined).form() == :rope and machine.string(flat).form() == :flat
}

test "numbers are added, subtracted, copied and written out" {
  var machine = Machine.new()
  (a, b, c) = (machine.new_number(5), machine.new_number(12), machine.new_number())
  digits = machine.new_string()
  machine.emit(:copy_number(c, a))
  machine.emit(:add(b, a, b))
  machine.emit(:subtract(a, a, b))
  machine.emit(:decimal(digits, a))
  machine.run()
  expect [a, b, c].map(it => machine.number(it)) == [-12, 17, 5]
  expect machine.string(digits).text() == "-12"
}

test "a fault names its instruction, and changes no register" {
  var machine = Machine.new(max_size: 5)
  word = machine.new_string("aé")
  (one, two) = (machine.new_number(1), machine.new_number(2))
  (most, least) = (machine.new_number(Int.max_value()), machine.new_number(Int.min_value()))
  cases: List<(Instruction, Reason)> = [
    (:join(word, word, word), :refused(:too_long(5))),
    (:cut(word, word, one, two), :refused(:inside_character(2))),
    (:char_at(word, word, two), :refused(:inside_character(2))),
    (:find(one, word, word, most), :refused(:out_of_range(Int.max_value()))),
    (:index_to_offset(one, word, least), :refused(:index_out_of_range(Int.min_value()))),
    (:offset_to_index(one, word, two), :refused(:inside_character(2))),
    (:char_at_index(word, word, two), :refused(:index_out_of_range(2))),
    (:cut_by_index(word, word, two, one), :refused(:ends_before_start)),
    (:find_by_index(one, word, word, most), :refused(:index_out_of_range(Int.max_value()))),
    (:code_point(one, word, two), :refused(:index_out_of_range(2))),
    (:add(one, most, one), :overflow),
    (:subtract(one, least, one), :overflow),
    (:jump(machine.new_label()), :label_not_placed),
  ]

  (instruction, reason) = cases[each(0..cases.size)]
  before = copy machine.registers
  machine.emit(:flatten(word))
  machine.emit(instruction)
  expect machine.run() fails Fault { position: 1, reason }
  expect machine.registers == before
}

test "a run resumes where it stopped, until it's rewound" {
  var machine = Machine.new(max_size: 4)
  (text, piece) = (machine.new_string(), machine.new_string("a"))
  machine.emit(:join(text, text, piece))
  machine.run()
  machine.string(piece) = Strand("toolong")
  machine.emit(:join(text, text, piece))
  expect fault_message(edit machine) == "instruction 1: the string would be longer than 4 bytes"

  machine.string(piece) = Strand("b")
  machine.run()
  expect machine.string(text).text() == "ab"
  machine.rewind()
  machine.run()
  expect machine.string(text).text() == "abbb"
}

test "a loop reverses a string, one character at a time" (text: Text) {
  var machine = Machine.new()
  (input, output, letter) = (machine.new_string(text), machine.new_string(), machine.new_string())
  (at, size, width) = (machine.new_number(), machine.new_number(), machine.new_number())
  (again, done) = (machine.new_label(), machine.new_label())
  machine.emit(:size(size, input))
  machine.place(again)
  machine.emit(:jump_if_equal(at, size, done))
  machine.emit(:char_at(letter, input, at))
  machine.emit(:join(output, letter, output))
  machine.emit(:size(width, letter))
  machine.emit(:add(at, at, width))
  machine.emit(:jump(again))
  machine.place(done)
  machine.run()
  expect machine.string(output).text() == Text.from_chars(text.char_list().reversed())
}

test "a run pauses when its steps are used up, and goes on from there" {
  var machine = Machine.new()
  (count, one, limit) = (machine.new_number(), machine.new_number(1), machine.new_number(10))
  again = machine.new_label()
  machine.place(again)
  machine.emit(:add(count, count, one))
  machine.emit(:jump_if_less(count, limit, again))
  expect machine.run_for(0) == :paused and machine.number(count) == 0
  expect machine.run_for(7) == :paused and machine.number(count) == 4
  expect machine.run_for(12) == :paused and machine.number(count) == 10
  expect machine.run_for(each(1, 100)) == :finished and machine.number(count) == 10
}

test "a machine with no instructions is finished at once" {
  var machine = Machine.new()
  expect machine.run_for(each(0, 5)) == :finished
}

test "a jump to a label that isn't placed is a fault only when it's taken, and is tried again" {
  var machine = Machine.new()
  (a, b, label) = (machine.new_number(1), machine.new_number(2), machine.new_label())
  machine.emit(:jump_if_equal(a, b, label))
  machine.run()

  machine.number(b) = 1
  machine.rewind()
  expect fault_message(edit machine) == "instruction 0: its label hasn't been placed"

  machine.place(label)
  machine.emit(:add(a, a, b))
  machine.run()
  expect machine.number(a) == 2
}

test "the host may put a string over the size limit in a register, but nothing can be joined to it" {
  var machine = Machine.new(max_size: 3)
  (text, empty) = (machine.new_string(), machine.new_string())
  machine.string(text) = Strand("abcd")
  machine.emit(:join(text, text, empty))
  expect fault_message(edit machine) == "instruction 0: the string would be longer than 3 bytes"
  expect machine.string(text).text() == "abcd"
}

test "a number's digits ignore the size limit, in the first run and in later ones" {
  var machine = Machine.new(max_size: 3)
  digits = machine.new_string()
  machine.emit(:decimal(digits, machine.new_number(Int.min_value())))
  for _ in 0..2 {
    machine.string(digits) = Strand()
    machine.run()
    expect machine.string(digits).text() == "-9223372036854775808"
    machine.rewind()
  }
}

fn message_for(reason: Reason) -> Text { "{Fault { position: 4, reason }}" }

test message_for {
  :refused(:out_of_range(-1))  => "instruction 4: offset -1 is outside the string"
  :refused(:ends_before_start) => "instruction 4: the range ends before it starts"
  :overflow                    => "instruction 4: the result doesn't fit in an Int"
  :label_not_placed            => "instruction 4: its label hasn't been placed"
}

test "an instruction only fits a machine that has all of its registers and labels" {
  var machine = Machine.new(), other = Machine.new()
  (string, number) = (machine.new_string(), machine.new_number())
  _ = (other.new_string(), other.new_number())
  foreign = other.new_string()
  instructions: List<Instruction> = [
    :join(string, string, foreign),
    :trim(string, foreign),
    :trim(foreign, string),
    :add(number, other.new_number(), number),
    :jump(other.new_label()),
  ]

  expect instructions.all(it => not it.fits(1, 1, 0) and it.fits(2, 2, 1))
}

test "an instruction that counts characters is one step, and may replace its operand" {
  var machine = Machine.new(max_size: 1)
  (text, letter) = (machine.new_string("aé日😀b"), machine.new_string("aé日😀b"))
  (length, offset, index) = (machine.new_number(), machine.new_number(-2), machine.new_number(10))
  (found, missing) = (machine.new_number(-4), machine.new_number(4))
  machine.emit(:length(length, text))
  machine.emit(:index_to_offset(offset, text, offset))
  machine.emit(:offset_to_index(index, text, index))
  machine.emit(:char_at_index(letter, letter, machine.new_number(3)))
  machine.emit(:find_by_index(found, text, letter, found))
  machine.emit(:find_by_index(missing, text, letter, missing))
  machine.emit(:cut_by_index(text, text, machine.new_number(1), machine.new_number(-1)))
  expect machine.run_for(6) == :paused and machine.run_for(1) == :finished
  expect [length, offset, index, found, missing].map(it => machine.number(it)) == [5, 6, 4, 3, -1]
  expect [letter, text].map(it => machine.string(it).text()) == ["😀", "é日😀"]
}

test "a loop reverses a string, from its last index down" {
  var machine = Machine.new()
  input = machine.new_string("aé日😀b")
  (output, letter) = (machine.new_string(), machine.new_string())
  (index, zero, one) = (machine.new_number(), machine.new_number(0), machine.new_number(1))
  again = machine.new_label()
  machine.emit(:length(index, input))
  machine.place(again)
  machine.emit(:subtract(index, index, one))
  machine.emit(:char_at_index(letter, input, index))
  machine.emit(:join(output, output, letter))
  machine.emit(:jump_if_less(zero, index, again))
  machine.run()
  expect machine.string(output).text() == "b😀日éa"
}

test "a character becomes its code point, and a code point its character" {
  (code, size) = each((0, 1), (55_295, 3), (57_344, 3), (128_513, 4), (1_114_111, 4))
  var machine = Machine.new(max_size: 0)
  (made, index, last) = (machine.new_string(), machine.new_number(3), machine.new_number(-1))
  machine.emit(:code_point(index, machine.new_string("aé日😀b"), index))
  machine.emit(:from_code_point(made, machine.new_number(code)))
  machine.emit(:code_point(last, made, last))
  machine.run()
  expect machine.number(index) == 128_512
  expect machine.string(made).size() == size and machine.number(last) == code
  if code == 128_513 { expect machine.string(made).text() == "😁" }
}

test "a number that isn't a character is a fault" {
  number = each(55_296, -1, 57_343, 1_114_112, 4_294_967_361)
  var machine = Machine.new()
  machine.emit(:from_code_point(machine.new_string("kept"), machine.new_number(number)))
  (before, fault) =
    (copy machine.registers, Fault { position: 0, reason: :not_a_character(number) })
  expect machine.run() fails Fault { position: 0, reason: :not_a_character(number) }
  expect "{fault}" == "instruction 0: {number} isn't a character" and machine.registers == before
}

test "trimming is one step, may replace its operand, and ignores the size limit" {
  var machine = Machine.new(max_size: 1)
  (a, b) = (machine.new_string(), machine.new_string())
  machine.string(a) = Strand("  42\n")
  machine.emit(:trim(b, a))
  machine.emit(:trim(a, a))
  expect machine.run_for(1) == :paused
  expect [a, b].map(it => machine.string(it).text()) == ["  42\n", "42"]
  expect machine.run_for(1) == :finished
  expect [a, b].map(it => machine.string(it).text()) == ["42", "42"]
}
