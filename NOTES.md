# Notes

## Rules that must always hold
1. A string has exactly the characters that I joined and cut, whatever forms it passed through.
2. Strings with the same characters compare and hash alike, whatever their form.
3. Nothing that I do changes a string that someone else holds.
4. No character is ever cut in half.
5. A tiny slice or part never keeps a huge parent alive, nor anything that was kept to count that parent's characters. No edit or flattening lets it.
6. A million appends take roughly linear time, even if I keep copies of the string, search its end, or ask for its length and its last character along the way. They do if I flatten and cut the end after each too, so long as nobody else holds the text.
7. Indexes and offsets always agree, whatever the form: the text before the offset of index n has exactly n characters. Reading, cutting and searching give the same text either way, by call or on the machine.
8. I can add the package to a new program, prove that program and release it, on a machine that has never built the package. All that README.md calls proved is proved of the code that my program runs.
9. Trimming removes all the white space at the two ends, and nothing else, whatever the string's form, by call or on the machine.
10. Trimming a string that's already trimmed gives the same characters.
11. However a string was made and edited, its memory and the time to read it through go by its size, and not by how many edits it's had.

## Other rules
- A character is a Unicode code point. A cut may fall between a letter and its combining accent, and nothing is normalized.
- An offset counts bytes of UTF-8. One that's inside a character is refused, and never rounded.
- An index counts characters from 0, or from the end if it's negative. It runs from minus the length up to the length, where there's no character to read. Any other is refused as it was given, and never clamped.
- The length, the offset of an index, the index of an offset and the character at an index take at most logarithmic time, even the first time after a join or a cut.
- An empty needle is found where the search starts. A search's answer never counts from the end.
- A needle has to fit in memory.
- The start of a slice or a part is checked first, then its end, and then the order of the places that they stand for.
- A slice or a part is tiny if it's under a quarter of the buffer that it would borrow from, or of all the text that a rope holds, however large it is. The same goes for each end of a slice of a rope, where that cuts into a large piece. A buffer counts at the largest size that it has had, even if flattening has since dropped its end.
- White space is just the code points 32 and 9 to 13. Trimming is never refused, and on the machine it's one step and never a fault.
- A trimmed string is a slice, so it borrows unless it's short or tiny, and a tiny one is copied even if it's long. Apart from that copy, trimming takes time by the white space that's removed, and not by the text that stays.
- Reading a string takes at most about three times as long as it would after the same edits to one that was built by appends.
- Flattening may copy the whole string after a prepend or a cut at the start, when someone else holds the text, and in a server's request or a pool task. A loop that flattens at each step needn't be linear then.
- The host builds a program by calling `emit` and `place`. There's no assembler, and no saved bytecode format.
- Keeping registers and labels with their own machine is the host's job. Given another machine's, a machine uses its own with the same number, if it has one.
- Making a string from a number that's negative, a surrogate or over 1114111 is a fault.
- After a fault, the machine stays at the instruction that failed, so the next run tries it again.
- A jump to a label that hasn't been placed is a fault only when it's taken.
- Arithmetic that overflows an Int is a fault. The `hash` instruction gives the hash's 64 bits, so its result may be negative.
- A machine's `max_size` only limits its joins, and not the strings that the host or any other instruction puts in its registers.
- `emit` panics if its instruction names a register or a label that the machine doesn't have.
