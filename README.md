# strand

This package gives a scripting language its strings. Scripts build text one piece at a time, and a runtime that copies the whole string at every step soon gets slow. A `Strand` is a string that's cheap to append to, cut and copy, so a million appends take roughly linear time. Changing one never changes its copies, and no cut splits a character.

You can call a Strand's methods directly, or have the package's small `Machine` run them as the instructions of a script. It's proved that both give the right answers. How long they take is only tested, and there are a few [loops to avoid](#loops-to-avoid).

## Using it
Add this folder to your program with `stet add DIR local/strand`. Then put this in src/main.stet, and run it with `stet run src/main.stet`. The comments show what it prints.

```stet
import local/strand { Strand }
import local/strand/machine { Machine }

fn main() {
  // Build a long text, one piece at a time.
  var report = Strand()
  for row in 0..1_000_000 { report.append(Strand("row {row};")) }
  Console.print("{report.size()} {report.slice(0, 12)}")  // 10888890 row 0;row 1;

  // A copy stays as it was. Offsets count bytes, and indexes count characters.
  var line = Strand("Grüße")
  before = copy line
  line.append(Strand(", world"))
  Console.print("{line} / {before}")  // Grüße, world / Grüße
  Console.print("{line.slice(0, 4)} {line.find(Strand("world")) else -1}")  // Grü 9
  Console.print("{line.length()} {line.char_at_index(3)} {line.slice_by_index(2, -7)}")  // 12 ß üße

  // The machine runs this script: do { text = text + "ab" } while size(text) < 10
  var machine = Machine.new(max_size: 1_000_000)
  (text, piece) = (machine.new_string(), machine.new_string("ab"))
  (size, limit) = (machine.new_number(), machine.new_number(10))
  again = machine.new_label()
  machine.place(again)
  machine.emit(:join(text, text, piece))
  machine.emit(:size(size, text))
  machine.emit(:jump_if_less(size, limit, again))
  machine.run()
  Console.print("{machine.string(text)}")  // ababababab
}
```

demo/main.stet is a longer example. Build and run it with `stet build demo/main.stet -o tmp/demo && tmp/demo`.

Adding the package takes about a minute and a half on four cores, since that checks it. Proving and releasing your program need no other files and no options. A program's first release takes about half a minute after that, or a minute on a machine whose build cache is empty, since it proves the package's claims that the program relies on. Claims of your own about the package's calls can add a minute. Later releases reuse those proofs. To prove all of the package's claims in your program, run `stet prove deps`, which takes about two minutes.

### Strings
Sizes and offsets count bytes of UTF-8. An offset that's outside the string or inside a character fails with a `Refusal`, as does a join of over 2^48 bytes.

| Call | What it does | Time |
|-|-|-|
| `Strand(text)`, `text()` | Copy the characters in and out | Linear |
| `size()`, `form()` | The size in bytes, and the current form | Constant |
| `append(piece)`, `prepend(piece)`, `join(piece)` | Add a piece in place, or return the two joined | At most logarithmic |
| `slice(start, end)` | The part from `start` up to `end` | Logarithmic, plus any tiny part that's copied |
| `trim()` | The string without the white space at its two ends. It's never refused | By how much is removed, plus that of `slice` |
| `char_at(at)`, `is_boundary(at)` | Read the character at an offset, or test the offset | Logarithmic |
| `find(needle, start = 0)` | The first match, or none. It searches a rope where it lies | By how far it goes, plus the needle's size |
| `compare(other)`, `==` | -1, 0 or 1, in the order of code points | By how far they agree |
| `hash(seed = 0)` | The XXH64 of the bytes, which an attacker can make collide | Linear |
| `flatten()`, `flat_text()` | Turn a rope into flat bytes, and borrow those as a Str | See [Loops to avoid](#loops-to-avoid) |

White space is just space, tab, line feed, vertical tab, form feed and carriage return (code points 32, and 9 to 13). The no-break space and the other Unicode spaces stay.

A length or an *index* counts characters, which are code points. Nothing is normalized. A negative index counts from the end, so -1 is the last character. An index below minus the length or above the length fails with `:index_out_of_range`, as does reading the character at the length.

| Call | What it does | Time |
|-|-|-|
| `length()` | The number of characters | At most logarithmic |
| `index_to_offset(index)`, `offset_to_index(at)` | Convert a position. The length's offset is the size | At most logarithmic |
| `char_at_index(index)` | Read the character at an index | At most logarithmic |
| `slice_by_index(start, end)` | The part from `start` up to `end`, borrowed or copied just as by `slice` | That of `slice`, plus logarithmic |
| `find_by_index(needle, start = 0)` | The index of the first match, which is never negative, or none | That of `find`, plus logarithmic |

Those times hold for indexes in any order, and for the first call after a join or a cut.

A Strand can't be a Map's key, since Stet only allows keys that compare field by field. Use its `text()`, or build your own table on `hash()` and `==`.

### The four forms
A string switches among four forms by itself, as it's joined and cut. Its form affects what a call costs, and never its answer. No call asks you to flatten a string first, apart from `flat_text`.

| Form | What it is |
|-|-|
| inline | Up to 94 bytes, inside the value, which takes 96 |
| flat | One buffer, which copies of the string share, with a running count of characters for each 512 bytes |
| slice | At least a quarter of another string's buffer. Anything smaller is copied |
| rope | A join of over 512 bytes: a range of a wide, balanced tree that copies share, and up to 63 more bytes inside the value |

### The machine
Ask for registers with `new_string` and `new_number`, and for labels with `new_label`. `emit` adds an instruction, and `place` puts a label before the next one. `string(register)` and `number(register)` read or assign a register, and `rewind()` goes back to the start.

| Instructions | Operands, with the result first |
|-|-|
| `join`, `compare` | to, a, b |
| `cut`, `cut_by_index` | to, string, start, end |
| `char_at`, `offset_to_index` | to, string, offset |
| `char_at_index`, `code_point`, `index_to_offset` | to, string, index |
| `from_code_point` | to, number. It's a fault if that's negative, a surrogate or over 1114111 |
| `find`, `find_by_index` | to, string, needle, start. The result is -1 if there's no match |
| `copy_string`, `size`, `length`, `hash` | to, string |
| `trim` | to, string. It's one step, which costs what the call does, and it never faults |
| `flatten` | string |
| `copy_number`, `decimal` | to, number |
| `add`, `subtract` | to, a, b |
| `jump` | label |
| `jump_if_equal`, `jump_if_less` | number, number, label |

`run()` runs to the end of the program, or fails with a `Fault` that names the instruction. For a script that you don't trust, use `run_for(steps)` and set `max_size`. Otherwise it can loop forever, or double a string until one step exhausts memory or takes hours. One step may read all of its strings.

## Loops to avoid
These two loops take quadratic time.

1. **Don't slice the rest of a large string for each token.** A slice is copied if it's under a quarter of its buffer, even if it's megabytes long. So `source.slice(at, source.size())` for each token is quadratic in the last quarter of `source`. Read by offsets instead, or cut each rest from the one before.
2. **Don't flatten at every step where `flatten` has to copy the whole string.** Flatten once at the end instead. It has to copy in these cases:
   - You've prepended to the string, or cut its start.
   - A copy or a slice still holds its buffer. On the machine, a temporary register that still holds the string is such a copy.
   - The code runs in a server's request or a pool task, where Stet always copies the buffer.

Outside those cases, appending, flattening and cutting the end takes linear time, in any order.

Keeping every version of a string, as an undo history does, isn't quadratic, but it takes [several kilobytes for each version](#keeping-earlier-versions).

## Speed and memory
### Measured times
These times are from a noisy machine, so take them as rough.

bench/load.stet does the string work of a busy script, once by direct calls and once on the machine. A round of both takes about 1.2 s, and peaks at about 80 MB.

| Part of the load | By calls | On the machine |
|-|-|-|
| Build a report of 24 MB by 5.5 million appends | 165 ms | 135 ms |
| Split it into 2.5 million fields, and hash and compare them | 105 ms | 180 ms |
| Sort 100,000 lines | 25 ms | |
| Escape 5 MB, a character at a time | 115 ms | 115 ms |
| Make 100,000 edits in a megabyte | 160 ms | 165 ms |
| Flatten and hash the results | 30 ms | 25 ms |

bench/main.stet prints the next table, for pieces of 8 bytes.

| A million times | Total |
|-|-|
| Append | 15 ms |
| Append, and keep a copy of the string | 30 ms |
| Prepend | 50 to 65 ms |
| Append, and flatten | 90 ms |
| Append, flatten and cut the end | 110 ms |
| Insert a byte at a random place in a megabyte | 2 s |
| Append, and ask for the length and the last character | 250 ms |
| Append, and trim | 45 ms |
| Trim the same string of 8 MB | 55 ms |
| Read a random index of 8 MB | 250 ms if it's flat, and 500 to 750 ms in a rope |

### What each kind of call costs
- **Joining.** Small pieces are the quickest to add. Joining two strings of over 512 bytes each copies a path of the tree and up to 2 KB of text, and takes about a microsecond on a long rope.
- **Editing.** An edit merges neighboring leaves that fit in 2 KB together, so a string's memory and the time to read it go by its size, however it was made and edited. Making 10 MB from one text and replacing each of its 2,000,000 spaces takes about 3 s and peaks at 21 MB. A search through the result takes about 1.5 ms, as it does in a string that was built by appends. Edits that leave the smallest leaves make that about twice as long.
- **Flattening.** `flatten` reuses the buffer that the rope grew from, even if its end has been cut or trimmed. Once an eighth of the buffer has been cut off, it copies what's left and lets the buffer go. Extending a buffer that's held elsewhere may copy it twice, and leaves as much again in spare capacity.
- **Trimming.** `trim` reads the white space that it removes, at under a nanosecond a byte, and then borrows or copies just as `slice` does. So it copies a long result only if that's under a quarter of its buffer, and at an end of a rope, only a piece that's left under a quarter of its own. Such a copy is smaller than the white space, unless the buffer had been sliced already: trimming one space from a slice of exactly a quarter copies all the rest.
- **Searching.** `find` makes a flat copy of a needle that's a rope, and may copy twice the needle's size from a rope that it searches. So a needle has to fit in memory, and a search may need room for three times its size.
- **Indexes.** Characters are counted as text goes into a buffer or a tree, whether or not anyone asks for an index. A buffer's counts add a 64th to its size, and a tree's add 8 bytes for each leaf or branch. That costs bench/load.stet, which uses no index, about 10% in time and 1% in memory. A lookup searches those counts and scans at most a few kilobytes, so it's slower than one by offset. It's two to five times slower still in a development build, such as `stet run`'s.

### Keeping earlier versions
Each earlier version of a rope that you keep, as in an undo history, holds its own copy of the leaves that changed and of the branches above them. That's several kilobytes, and it grows with the string, since a larger tree has more levels. These figures are the peak memory for 100,000 versions, divided among them.

| Each version follows | Memory for each |
|-|-|
| An append of 100 bytes | 1.9 KB |
| An append of 513 bytes | 3.9 KB |
| An insertion of one byte at a random place in 1 MB | 4.1 KB |
| The same in 10 MB | 4.9 KB |
| The same in 100 MB that was built by appends | 7.8 KB |
| The same in 100 MB that was made directly from one text | 11 KB |

A string that was made directly costs more, because scattered edits copy its pieces as they become tiny, and the history keeps every copy. Those came to three times the string at 100 MB, and five times at 1 GB.

## What's proved
The compiler proves these for every input.

### Strings
- `Strand(text)`, `text`, `flat_text`, `size`, `append`, `prepend`, `join`, `slice`, `flatten`, `is_boundary` and `char_at` give exactly the right bytes or answer, in every form. No string holds half of a character.
- Indexes and offsets agree in every form. `length` is the number of code points, the text before the offset of index n has exactly n of them, and an offset's index gives that offset back. `char_at_index`, `slice_by_index` and `find_by_index` give the character, the text and the first match that their indexes' offsets would.
- `trim` removes all the white space at the two ends and nothing else, in every form. Trimming the result again gives the same characters.
- A call is refused only for a bad offset, a bad index, a bad range or a join of over 2^48 bytes, and the `Refusal` is the right one. A refused join leaves the string as it was.
- Strings with the same characters compare and hash alike, whatever their form. `==` is true just when the bytes are the same, and `hash` is their XXH64. `compare` gives the order of the bytes, which in UTF-8 is also that of the code points.
- `find` gives the first match, or none if there's no match.
- A string never keeps alive more text than four times its own size, plus 2 KB, counting any end that `flatten` has cut off its buffer. This limits text, and not all memory: see Where the proofs stop.
- A rope's tree is balanced. Each branch has 2 to 128 children and all the leaves are at one depth, so each level at least doubles the text.
- A rope's leaves and branches go by its size, and not by how many edits it's had. No two neighboring leaves of a branch would fit in 2 KB, so a tree with branches has at least 400 bytes of text for each leaf or branch. A string may be as little as a quarter of its tree, so it keeps alive at most one for each 100 bytes, and one more.
- Each of those calls ends, and none panics.

The language itself keeps a change to one string from reaching its copies.

### The machine
meaning.stet says what each instruction does to plain lists of bytes: its result, its jump and its faults.
- `run` and `run_for` leave the registers and the position just as those rules do. So no instruction changes any register but its result.
- They stop only at the end of the program, at a fault, or after exactly `steps` instructions. A `Fault` has the right position and reason, and its instruction has changed nothing.
- A join that would make a string of over `max_size` bytes is a fault. Nothing else is limited, so the host or another instruction can still put a longer string in a register.
- `new_string`, `new_number`, `new_label` and `emit` each add just that one thing, `place` puts its label before the next instruction, and `rewind` goes back to the start. None of them changes anything else, such as `max_size`.
- `run` and `run_for` never panic, and `run_for` always ends.

### Where the proofs stop
- They say nothing about time, or about when text is borrowed and when it's copied. A call or a step that's proved to end may still take hours on a huge string.
- They don't cover running out of memory or of stack. Flattening a rope that's too large for memory stops the program, and isn't a `Refusal` or a `Fault`. The only recursion goes down a tree, which is proved to be at most 48 levels high.
- The limit on the text that a string keeps alive leaves out a tree's branches, a buffer's counts and spare capacity. The branches and counts are limited in number, and not in bytes. There's at most one count for each 512 bytes. After `flatten`, spare capacity may double a buffer's memory.
- They assume the claims of std and of the xxh package.
- `emit`, `string`, `number` and `place` check at run time that the machine has each register or label that they're given, and `place` that it hasn't been placed. They panic if not. Another machine's register isn't noticed if this one has one with the same number.
- `stet add` still counts some unproved guards and loops, since it doesn't read claims. Apart from those checks and the loop in `run`, which a script can keep going forever, the claims above rule them out.

## What's only tested
- Tests check that appending takes roughly linear time. test/scale.stet runs each kind of append a million times, tests/cost.tests checks that no join of random strings copies over 64 KB, and test/huge.stet checks strings of up to 2^48 bytes.
- test/append_and_cut.stet checks that appending, flattening and cutting the end is linear, and that appending and trimming is too. It times a million rounds, by calls and on the machine. tests/cost.tests limits what those steps copy in random orders.
- test/replace.stet measures the time and memory that an edited string really takes. It replaces every match in up to 10 MB, and checks the peak, and that searching takes at most three times as long as in an appended string.
- test/scale.stet checks that looking up an index stays quick, as logarithmic time would. It makes a million lookups in each large form, and after fresh cuts and joins. test/huge.stet makes a few in the largest string.
- test/trim.stet checks that trimming takes no longer for a large string. It trims 8 MB 100,000 times in each large form.
- test/memory.stet measures the memory that tiny slices really hold, with branches, counts and spare capacity, for each kind of parent.
- test/history.stet measures what an undo history costs, for each row of the table under Keeping earlier versions.
- `slow/importer.sh` checks that another program can add the package, be proved and be released. It takes those steps for several new programs, each with an empty build cache. One of them is the example above, and one uses every call and instruction. It takes about 12 minutes, so the usual tests leave it out. Run it after changing a proof or the code that it's about. test/no_saved_proofs.sh checks that no proof took a search so long that stet saved it, since importers have to repeat the search.
- Only tests check which form a string takes, and which calls allocate nothing.
- Only tests check that `emit` accepts the machine's own registers and labels, that `string` and `number` reach the right register, and how a string, a `Refusal` or a `Fault` is printed.

The tests also run long series of random operations beside plain Texts, and random programs beside a plain machine, which was written apart from meaning.stet.

## Where things are
| Path | What's there |
|-|-|
| strand.stet | Every call on a string, with its claims |
| strand/ | The terms and lemmas of those claims, and the code behind the calls |
| forms/ | The four forms, and a rope's tree |
| machine.stet, meaning.stet, quick.stet | The machine, what its instructions mean, and its fast loop |
| tests/ | Random tests beside plain models, and the samples that the tests share |
| test/, slow/ | Scripts that check time and memory, and one that takes an importer's steps |
| bench/, demo/ | The benchmarks, and the longer example |
