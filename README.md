# strand

String values for scripts, and a small machine that joins, cuts, searches and compares them. A string switches among four forms, so that building one a piece at a time stays cheap. Its form never affects an answer.

| Form | What it is |
|-|-|
| inline | Up to 30 bytes, inside the value |
| flat | One buffer, which copies of the string share |
| slice | At least a quarter of another string's buffer. Anything smaller is copied |
| rope | A join of over 512 bytes: a balanced tree, with a small buffer at each end |

## Using it
Add this folder to your program, with `stet add DIR local/strand`.

```stet
import local/strand { Strand }
import local/strand/machine { Machine }

fn main() {
  var line = Strand("Grüße")
  before = copy line
  line.append(Strand(", world"))
  Console.print("{line} / {before}")  // Grüße, world / Grüße
  Console.print("{line.slice(0, 4)} {line.find(Strand("world")) else -1}")  // Grü 9

  // do { text = text + "ab" } while size(text) < 10
  var machine = Machine.new(max_size: 1_000_000)
  (text, piece) = (machine.new_string(), machine.new_string("ab"))
  (size, limit) = (machine.new_number(), machine.new_number(10))
  again = machine.new_label()
  machine.place(again)
  machine.emit(:join(text, text, piece))
  machine.emit(:size(size, text))
  machine.emit(:jump_if_less(size, limit, again))
  machine.run()
  Console.print("{machine.string(text)}")  // ababababab
}
```

demo/main.stet is a longer example. Build and run it with `stet build demo/main.stet -o tmp/demo && tmp/demo`.

### Strings
Sizes and offsets count bytes of UTF-8. An offset that's outside the string or inside a character fails with a `Refusal`, as does a join of over 2^48 bytes.

| Call | What it does | Time |
|-|-|-|
| `Strand(text)`, `text()` | Copy the characters in and out | Linear |
| `size()`, `form()` | The size in bytes, and the current form | Constant |
| `append(piece)`, `prepend(piece)`, `join(piece)` | Add a piece in place, or return the two joined | At most logarithmic |
| `slice(start, end)` | The part from `start` up to `end` | Logarithmic, plus any tiny part that's copied |
| `char_at(at)`, `is_boundary(at)` | Read the character at an offset, or test the offset | Logarithmic |
| `find(needle, start = 0)` | The first match, or none. It doesn't flatten a rope | By how far it goes |
| `compare(other)`, `==` | -1, 0 or 1, in the order of code points | By how far they agree |
| `hash(seed = 0)` | The XXH64 of the bytes, which an attacker can make collide | Linear |
| `flatten()`, `flat_text()` | Turn a rope into flat bytes, and borrow those as a Str | See Speed |

A Strand can't be a Map's key, since Stet only allows keys that compare field by field. Use its `text()`, or build your own table on `hash()` and `==`.

### The machine
Ask for registers with `new_string` and `new_number`, and for labels with `new_label`. `emit` adds an instruction, and `place` puts a label before the next one. `string(register)` and `number(register)` read or assign a register, and `rewind()` goes back to the start.

| Instructions | Operands, with the result first |
|-|-|
| `join`, `compare` | to, a, b |
| `cut` | to, string, start, end |
| `char_at` | to, string, offset |
| `find` | to, string, needle, start. The result is -1 if there's no match |
| `copy_string`, `size`, `hash` | to, string |
| `flatten` | string |
| `copy_number`, `decimal` | to, number |
| `add`, `subtract` | to, a, b |
| `jump` | label |
| `jump_if_equal`, `jump_if_less` | number, number, label |

`run()` runs to the end of the program, or fails with a `Fault` that names the instruction. For a script that you don't trust, use `run_for(steps)` and set `max_size`. Otherwise it can loop forever, or double a string until flattening it exhausts memory.

## Speed
bench/main.stet prints these, for pieces of 8 bytes. They're from a noisy machine, so take them as rough.

| A million times | Total |
|-|-|
| Append, or prepend | 25 to 55 ms |
| Append, and flatten | 50 to 70 ms |
| Append, and keep a copy of the string | 70 to 115 ms |
| Insert a byte at a random place in a megabyte | 3 to 4 s |

`flatten` extends the buffer that the rope grew from. It has to copy the whole string after a prepend or a cut, or if a copy or a slice still holds that buffer, and Stet always copies it in a server's request or a pool task. So a loop that flattens at every step is quadratic in those cases. No other call needs a flat string.

## What's proved
These hold for every call that returns, in every form.
- Making, joining, slicing, flattening and reading out a string give exactly the right bytes.
- A slice is refused only for a bad range, and a join only for its size. A refused join leaves the string as it was.
- `compare` and `==` give the order of the bytes, and `find` gives the first match, or none if there isn't one.
- Every string is valid UTF-8, so none holds half of a character.
- A slice, or a leaf of a rope, is at least a quarter of the text in the buffer that it holds. A buffer's spare room isn't counted, and one that has grown may have as much again.
- A rope's tree is balanced.
- An instruction changes no string but the one in its result's register, and `join` puts the right bytes there.

The language itself keeps a change to one string from reaching its copies.

## What's only tested
- `hash` and `char_at`, against plain Texts in a long run of random operations.
- The results of the machine's other instructions, its jumps, its faults and its `max_size`.
- That the time is roughly linear. test/scale.stet runs each kind of append a million times.
- That nothing panics. Indexes are checked at run time. Placing a label twice panics, and using another machine's register or label may.
