# Reviews

## 2027-01-07, after `trim` was added
No bug found: I saw no wrong answer, no changed copy and no panic that README.md doesn't describe.

### What I tried
- 300,000 random joins, cuts, trims and flattenings beside plain Texts, by calls and on the machine, with sizes at the edge of each form and with odd spaces and control characters. After each I checked the text, `==`, `compare`, `hash`, `find` and the indexes. A shorter run used a development build.
- The least and greatest Int as an offset and as an index in each form, joins up to 2^48 bytes and past it, and another machine's registers and labels.
- 16 kinds of loop, such as a queue, backspacing, editing, and trimming after each prepend, on 6 shapes of string, at 100,000 and 400,000 rounds. None was quadratic. Nor were near misses of `find` in 16 MB, with needles of up to 4 MB.
- Four tasks extending one string, returning a huge rope from an isolated task, and `==` on strings of different forms inside records, variants, optionals, lists and Maps.
- Adding the package to a new program, and releasing and running README.md's example.

### For the owner to decide
README.md or NOTES.md allows the first three, but each could hurt a user. The times are rough.
1. **Taking the rest of a string at each token takes minutes.** `source.slice(at, source.size())` at every eighth byte took 0.4 s for 1 MB, 5 s for 4 MB and 189 s for 16 MB. It's a common way to write a lexer. A slice counts as tiny under a quarter of its buffer, even at 4 MB, where SPEC.md only asks to copy "a tiny slice of a huge string".
2. **Flattening after each append can be quadratic.** On the machine, a loop of `join(sum, text, piece)`, `copy_string(text, sum)` and `flatten(text)` with an 8-byte piece took 3 s for 100,000 rounds and 25 s for 200,000. By calls in `tasks.isolated`, 100,000 appends and flattenings took 6 s. Appending "ab \n", flattening and then trimming took 3.3 s for 200,000 rounds, against 30 ms if the trim comes before the flattening.
3. **`trim` can copy all the text that stays,** which its ticket says that it doesn't. This is the open question in NOTES.md. Take the first 8 MB of a 32 MB string that starts with one space: each trim of that slice took 1.8 ms.
4. **A kept version of a rope can hold three times the "about 2 KB" that README.md gives.** Keeping every version took 1.9 KB each for appends of 100 bytes, but 3.9 KB for appends of 513 bytes. For one-byte insertions at scattered places it took 3.8 KB each in a rope of 1 MB, and 6.7 KB in one of 100 MB, so an undo history of 100,000 edits took 640 MiB.

## 2027-01-07, a second review
One bug, in time and memory. I saw no wrong answer, no changed copy and no panic.

### Bug: replacing all through a flat string takes minutes, and leaves it slow and large
**Input.** This replaces each space in 500 KB:

```stet
(space, bar) = (Strand(" "), Strand("_"))
var s = Strand("the quick brown fox ".repeat(25_000))
while s.find(space) is some(at) { s = s.slice(0, at).join(bar).join(s.slice(at + 1, s.size())) }
```

**The right answer** is a few seconds at most. The loop searches from the start each time, as scripts often do, but it takes 1.5 s if the same characters were built by 25,000 appends. On a plain Text, which copies everything at every step, it takes 2.3 s, and that's the cost that SPEC.md sets out to avoid.

**What it did.** It took 134 s in a release, both by calls and on the machine. The text was right.

A loop that searches on from its last match, by `s.find(space, from)`, takes only seconds, but its result has the same trouble. With 500,000 repeats, which is 10 MB, and no earlier version kept:
- 200 searches of the result for absent words, "lazy0" to "lazy199", took 57 s. They took 0.24 s in an equal rope that was built by appends, and 0.09 s in an equal flat string.
- The loop peaked at 169 MiB, against 19 MiB if the string was built by appends. Replacing each comma in `"1,".repeat(5_000_000)` peaked at 413 MiB, or 43 times the text, even on a machine whose `max_size` was 20 MB. README.md says that its limit of four times leaves out a tree's branches, but not that the rest can be this large.

### What else I tried
- Fibonacci, Thue-Morse, periodic and random texts of 8 MB, flat and as three kinds of rope, with near misses of 2 bytes to 1 MB, and loops over every overlapping match. None took a second.
- A string of 4.5 GB, as a rope and flattened: trimming, searching, comparing, indexes past 2^32 bytes, and a seeded hash beside an XXH64 written in C.
- 32 jobs editing copies of one string on several cores, by `parallel` and `cores`, beside the same jobs in order. A million appends, prepends, backspaces and queue steps in `tasks.isolated` under a memory limit, and 200,000 appends to a shared string from separate tasks.
- The tests as JavaScript and as Wasm, and there an importer's loops of 200,000 rounds and a string of 160 TiB.
- A machine that grows to 400,000 registers and labels between runs, with labels that are placed after a fault, and `run` mixed with `run_for(1)`.
- `slow/importer.sh everything claims`, which passed, and bench/load.stet before and after `trim` was added, which took the same time within the noise.
