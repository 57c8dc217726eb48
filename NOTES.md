# Notes

## Rules that must always hold
1. A string has exactly the characters that I joined and cut, whatever forms it passed through, and no character is ever cut in half.
2. Strings with the same characters compare and hash alike, whatever their form.
3. Nothing that I do changes a string that someone else holds.
4. However a string was made, edited or flattened, its memory and the time to read it through go by its size, and not by how many edits it's had. So a tiny slice or part never keeps a huge parent alive, nor anything that was kept to count that parent's characters.
5. A million appends take roughly linear time, even if I keep copies of the string, search its end, or ask for its length and its last character along the way. They do if I flatten and cut the end after each too, so long as nobody else holds the text.
6. Indexes and offsets always agree, whatever the form: the text before the offset of index n has exactly n characters. Reading, cutting and searching give the same text either way, by call or on the machine.
7. Trimming removes all the white space at the two ends, and nothing else, whatever the string's form, by call or on the machine. So trimming again gives the same characters.
8. I can add the package to a new program, prove that program and release it, on a machine that has never built the package. All that README.md calls proved is proved of the code that my program runs.

## Other rules
### Strings
- A cut may fall between a letter and its combining accent.
- A bad offset or index is refused as it was given, and never rounded or clamped.
- The start of a slice or a part is checked first, then its end, and then the order of the places that they stand for.
- An empty needle is found where the search starts.
- A slice or a part of a rope is tiny if it's under a quarter of all the text that the rope holds. Each of its ends is tiny if it cuts into a large piece and leaves under a quarter of that piece's buffer.
- In deciding what's tiny, a buffer counts at the largest size that it has had, even if flattening has since dropped its end.
- Reading a string takes at most about three times as long as it would after the same edits to one that was built by appends.

### The machine
- There's no assembler, and no saved bytecode format.
- Keeping registers and labels with their own machine is the host's job. Given another machine's, a machine uses its own with the same number, if it has one.
- After a fault, the machine stays at the instruction that failed, so the next run tries it again.
- A jump to a label that hasn't been placed is a fault only when it's taken.
- Arithmetic that overflows an Int is a fault.
- The `hash` instruction gives the hash's 64 bits, so its result may be negative.
