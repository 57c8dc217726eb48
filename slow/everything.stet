// Uses every call and every instruction that README.md lists. importer.sh releases it as a program
// of its own, and compares what it prints with an ordinary build's.
import ../machine { Instruction, Machine }
import ../strand { Strand }

fn show(string: Strand) {
  needle = Strand("😀")
  Console.print("{string.form()} {string.size()} {string.length()} {string.text().size}")
  Console.print("{string.hash()} {string.hash(7)} {string.compare(needle)} {string == needle}")
  Console.print("{string.slice(1, 6)} {string.char_at(3)} {string.is_boundary(2)}")
  Console.print("{string.find(needle) else -1} {string.find_by_index(needle, -3) else -1}")
  Console.print("{string.index_to_offset(-1)} {string.offset_to_index(6)}")
  Console.print("{string.char_at_index(-2)} {string.slice_by_index(1, -1).hash()}")
  Console.print("{Strand(" \t").join(string).join(Strand("\r\n")).trim() == string}")
  _ = string.slice(2, 3) catch refusal { Console.print("{refusal}") }
}

fn use_calls() {
  word = Strand("aé日😀b")
  show(word)

  // This is long enough to need a tree of several levels.
  var string = word.join(word)
  for _ in 0..50_000 { string.append(word) }
  string.prepend(word)
  show(string)

  // Each cut and join splices that tree.
  for index in 1..200 {
    string = string.slice_by_index(0, 1205 * index).join(string.slice_by_index(1200 * index, -5))
  }

  show(string)
  string.flatten()
  Console.print("{string.flat_text()?.size else -1}")
  show(string)
  show(string.slice_by_index(5, -5))
}

fn use_instructions() {
  var machine = Machine.new(max_size: 1_000_000)
  (text, needle, part) = (machine.new_string(), machine.new_string("日"), machine.new_string())
  (one, three, answer) = (machine.new_number(1), machine.new_number(3), machine.new_number())
  (smile, skip) = (machine.new_number(128_513), machine.new_label())
  machine.string(text) = Strand("aé日😀b")
  instructions: List<Instruction> = [
    :join(text, text, needle),
    :compare(answer, text, needle),
    :cut(part, text, one, three),
    :cut_by_index(part, text, one, three),
    :char_at(part, text, three),
    :offset_to_index(answer, text, three),
    :char_at_index(part, text, three),
    :code_point(answer, text, one),
    :index_to_offset(answer, text, three),
    :from_code_point(part, smile),
    :find(answer, text, needle, one),
    :find_by_index(answer, text, needle, three),
    :copy_string(part, text),
    :trim(part, machine.new_string(" é\n")),
    :size(answer, text),
    :length(answer, text),
    :hash(answer, text),
    :flatten(text),
    :copy_number(answer, three),
    :decimal(part, smile),
    :add(answer, answer, smile),
    :subtract(answer, answer, one),
    :jump_if_equal(one, three, skip),
    :jump_if_less(three, one, skip),
    :jump(skip),
  ]

  for instruction in instructions { machine.emit(instruction) }
  machine.emit(:copy_number(answer, one))
  machine.place(skip)

  // The plain code runs each instruction the first time, and the fast loop takes over after that.
  while machine.run_for(1) == :paused {
    Console.print("{machine.string(part)} {machine.number(answer)}")
  }

  machine.rewind()
  machine.run()
  Console.print("{machine.string(text)} {machine.string(part)} {machine.number(answer)}")
}

fn main() {
  use_calls()
  use_instructions()
}
