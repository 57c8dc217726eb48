// A program that uses the package: first the string values, and then a script on the machine.
import ../machine { Machine }
import ../strand { Strand }

fn show(name: Str, string: Strand) {
  Console.print("{name}: {string.size()} bytes, {string.form()}")
}

fn use_values() {
  greeting = Strand("Grüße").join(Strand(", world. "))
  show("greeting", greeting)

  var page = Strand()
  for _ in 0..1000 { page.append(greeting) }
  show("page", page)

  page.flatten()
  show("flattened", page)
  show("half of it", page.slice(0, page.size() / 2))
  show("a tiny part", page.slice(0, 128))

  _ = greeting.slice(0, 3) catch refusal {
    Console.print("cutting ü in half: {refusal}")
    return
  }
}

// The script is:
//
//     do { text = text + decimal(count) + " "; count += 1 } while count < 1000000
//     at = find(text, "999998"); ending = text[at..]
fn run_script() {
  var machine = Machine.new()
  (text, piece, ending) = (machine.new_string(), machine.new_string(), machine.new_string())
  (space, needle) = (machine.new_string(" "), machine.new_string("999998"))
  (count, at, size) = (machine.new_number(), machine.new_number(), machine.new_number())
  (zero, one, limit) = (machine.new_number(0), machine.new_number(1), machine.new_number(1_000_000))

  again = machine.new_label()
  machine.place(again)
  machine.emit(:decimal(piece, count))
  machine.emit(:join(text, text, piece))
  machine.emit(:join(text, text, space))
  machine.emit(:add(count, count, one))
  machine.emit(:jump_if_less(count, limit, again))
  machine.emit(:find(at, text, needle, zero))
  machine.emit(:size(size, text))
  machine.emit(:cut(ending, text, at, size))
  machine.run()

  show("the script's text", machine.string(text))
  Console.print("it ends with [{machine.string(ending)}]")
}

fn main() {
  use_values()
  run_script()
}
