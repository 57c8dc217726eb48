# strand

String values for scripts, and a small machine that joins, cuts, searches and compares them. A string switches among four forms, so that building one a piece at a time stays cheap. Its form never affects an answer.

| Form | What it is |
|-|-|
| inline | Up to 94 bytes, inside the value, which takes 96 |
| flat | One buffer, which copies of the string share |
| slice | At least a quarter of another string's buffer. Anything smaller is copied |
| rope | A join of over 512 bytes: a range of a wide, balanced tree that copies share, and up to 63 more bytes inside the value |

## Using it
Add this folder to your program, with `stet add DIR local/strand`.

```stet
import local/strand { Strand }
import local/strand/machine { Machine }

fn main() {
  var line = Strand("Grüße")
  before = copy line
  line.append(Strand(", world"))
  Console.print("{line} / {before}")  // Grüße, world / Grüße
  Console.print("{line.slice(0, 4)} {line.find(Strand("world")) else -1}")  // Grü 9

  // do { text = text + "ab" } while size(text) < 10
  var machine = Machine.new(max_size: 1_000_000)
  (text, piece) = (machine.new_string(), machine.new_string("ab"))
  (size, limit) = (machine.new_number(), machine.new_number(10))
  again = machine.new_label()
  machine.place(again)
  machine.emit(:join(text, text, piece))
  machine.emit(:size(size, text))
  machine.emit(:jump_if_less(size, limit, again))
  machine.run()
  Console.print("{machine.string(text)}")  // ababababab
}
```

demo/main.stet is a longer example. Build and run it with `stet build demo/main.stet -o tmp/demo && tmp/demo`.

### Strings
Sizes and offsets count bytes of UTF-8. An offset that's outside the string or inside a character fails with a `Refusal`, as does a join of over 2^48 bytes.

| Call | What it does | Time |
|-|-|-|
| `Strand(text)`, `text()` | Copy the characters in and out | Linear |
| `size()`, `form()` | The size in bytes, and the current form | Constant |
| `append(piece)`, `prepend(piece)`, `join(piece)` | Add a piece in place, or return the two joined | At most logarithmic |
| `slice(start, end)` | The part from `start` up to `end` | Logarithmic, plus any tiny part that's copied |
| `char_at(at)`, `is_boundary(at)` | Read the character at an offset, or test the offset | Logarithmic |
| `find(needle, start = 0)` | The first match, or none. It searches a rope where it lies | By how far it goes, plus the needle's size |
| `compare(other)`, `==` | -1, 0 or 1, in the order of code points | By how far they agree |
| `hash(seed = 0)` | The XXH64 of the bytes, which an attacker can make collide | Linear |
| `flatten()`, `flat_text()` | Turn a rope into flat bytes, and borrow those as a Str | See Speed |

A Strand can't be a Map's key, since Stet only allows keys that compare field by field. Use its `text()`, or build your own table on `hash()` and `==`.

### The machine
Ask for registers with `new_string` and `new_number`, and for labels with `new_label`. `emit` adds an instruction, and `place` puts a label before the next one. `string(register)` and `number(register)` read or assign a register, and `rewind()` goes back to the start.

| Instructions | Operands, with the result first |
|-|-|
| `join`, `compare` | to, a, b |
| `cut` | to, string, start, end |
| `char_at` | to, string, offset |
| `find` | to, string, needle, start. The result is -1 if there's no match |
| `copy_string`, `size`, `hash` | to, string |
| `flatten` | string |
| `copy_number`, `decimal` | to, number |
| `add`, `subtract` | to, a, b |
| `jump` | label |
| `jump_if_equal`, `jump_if_less` | number, number, label |

`run()` runs to the end of the program, or fails with a `Fault` that names the instruction. For a script that you don't trust, use `run_for(steps)` and set `max_size`. Otherwise it can loop forever, or double a string until one step exhausts memory or takes hours. One step may read all of its strings.

## Speed
These times are from a noisy machine, so take them as rough.

bench/load.stet does the string work of a busy script, once by direct calls and once on the machine. A round of both takes about 1.2 s, and peaks at about 80 MB.

| Part of the load | By calls | On the machine |
|-|-|-|
| Build a report of 24 MB by 5.5 million appends | 165 ms | 135 ms |
| Split it into 2.5 million fields, and hash and compare them | 105 ms | 180 ms |
| Sort 100,000 lines | 25 ms | |
| Escape 5 MB, a character at a time | 115 ms | 115 ms |
| Make 100,000 edits in a megabyte | 135 ms | 145 ms |
| Flatten and hash the results | 30 ms | 25 ms |

bench/main.stet prints these, for pieces of 8 bytes.

| A million times | Total |
|-|-|
| Append | 15 ms |
| Append, and keep a copy of the string | 30 ms |
| Prepend | 50 to 65 ms |
| Append, and flatten | 90 ms |
| Insert a byte at a random place in a megabyte | 1.5 s |

Small pieces are the quickest to add. Joining two strings of over 512 bytes each copies a path of the tree and up to 2 KB of text, and takes about a microsecond on a long rope.

`flatten` extends the buffer that the rope grew from. It has to copy the whole string after a prepend or a cut, or if a copy or a slice still holds that buffer, and Stet always copies it in a server's request or a pool task. So a loop that flattens at every step is quadratic in those cases. On the machine, a temporary register that still holds the string is such a copy.

A slice is copied if it's under a quarter of its buffer, even if it's megabytes long. So `source.slice(at, source.size())` for each token is quadratic in the last quarter of `source`. Read by offsets instead, or cut each rest from the one before.

`find` makes a flat copy of a needle that's a rope, and may copy twice the needle's size from a rope that it searches. So it may need memory for three times the needle. No call asks you to flatten a string first, apart from `flat_text`.

Each earlier version of a rope that you keep may hold about 2 KB of its own. Keeping all of a million appends of 100 bytes takes 2 GB.

## What's proved
### Strings
- `Strand(text)`, `text`, `flat_text`, `size`, `append`, `prepend`, `join`, `slice`, `flatten`, `is_boundary` and `char_at` give exactly the right bytes or answer, in every form. No string holds half of a character.
- A call is refused only for a bad offset, a bad range or a join of over 2^48 bytes, and the `Refusal` is the right one. A refused join leaves the string as it was.
- `compare` and `==` go by the bytes alone, `hash` is their XXH64, and `find` gives the first match or says that there's none. `compare` is proved to give the order of the bytes, which in UTF-8 is that of the code points.
- No string keeps alive more than four times its own text, plus 2 KB of room for a rope's appends. That doesn't count a tree's branches, or the spare capacity of a buffer, which after `flatten` may be as much again.
- A rope's tree is balanced. Each branch has 2 to 128 children and all the leaves are at one depth, so each level at least doubles the text.
- Each of those calls ends, and none panics.

The language itself keeps a change to one string from reaching its copies.

### The machine
meaning.stet says what each instruction does to plain lists of bytes: its result, its jump and its faults, including `max_size`.
- `run` and `run_for` leave the registers and the position just as those rules do, whether the fast loop or the plain code ran an instruction. So no instruction changes any register but its result.
- They stop only at the end of the program, at a fault, or after exactly `steps` instructions. A `Fault` has the right position and reason, and its instruction has changed nothing.
- `new_string`, `new_number`, `new_label` and `emit` each add just that one thing, `place` puts its label before the next instruction, and `rewind` goes back to the start. None of them changes anything else, such as `max_size`.
- `run` and `run_for` never panic, and `run_for` always ends.

### Where the proofs stop
- They don't cover running out of memory or of stack. The only recursion goes down a tree, which is proved to be at most 48 levels high.
- They assume the claims of std and of the xxh package.
- `emit`, `string`, `number` and `place` check at run time that the machine has each register or label that they're given, and `place` that it hasn't been placed. They panic if not. Another machine's register isn't noticed if this one has one with the same number.
- `stet add` still counts some unproved guards and loops, since it doesn't read claims. Apart from those checks and the loop in `run`, which a script can keep going forever, the claims above rule them out.

## What's only tested
- That the time is roughly linear. test/scale.stet runs each kind of append a million times, tests/cost.tests checks that no join of random strings copies over 64 KB, and test/huge.stet checks strings of up to 2^48 bytes.
- The memory that tiny slices really hold, with branches and spare capacity. test/memory.stet measures it for each kind of parent.
- Which form a string takes, and which calls allocate nothing.
- That `emit` accepts the machine's own registers and labels, that `string` and `number` reach the right register, and how a string, a `Refusal` or a `Fault` is printed.

The tests also run long series of random operations beside plain Texts, and random programs beside a plain machine, which was written apart from meaning.stet.
