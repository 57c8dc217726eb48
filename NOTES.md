# Notes

## Open questions about the spec
- Do positions count bytes or characters? They count bytes of UTF-8, so finding one never needs a scan. A position inside a character is refused, and never rounded.
- What is a character? A Unicode code point. A cut may fall between a letter and its combining accent, and nothing is normalized.
- What does "programmed by calls" mean? The host builds a program by calling `emit` and `place`. There's no assembler, and no saved bytecode format.
- What is a tiny slice? One that's less than a quarter of the buffer that it would borrow from, or of all the text that a rope holds. The same goes for each end of a slice of a rope, where that cuts into a large piece.
- Should a tiny slice also have to be small? Today it needn't be, so 3 MB of a 16 MB string is copied, and taking the rest of a source at each token is quadratic. A lower ratio would copy less, and keep more memory alive.
- Must a million appends stay linear if each is followed by `flatten`? Today they do only if nothing else holds the buffer, and not in a server's request or a pool task. The machine's `flatten` instruction could do nothing instead, since no other instruction needs it, but then the host couldn't count on `flat_text`.
- Must `find` take a needle that's too large for memory? Today it copies a needle that's a rope, which keeps the search linear.
- Should a machine refuse another machine's registers and labels? Today it uses its own with the same number, if it has one. To tell them apart, each machine would need an id from its host.

## Rules that must always hold
1. A string has exactly the characters that I joined and cut, whatever forms it passed through.
2. Strings with the same characters compare and hash alike, whatever their form.
3. Nothing that I do changes a string that someone else holds.
4. No character is ever cut in half.
5. A tiny slice never keeps a huge parent alive.
6. A million appends take roughly linear time, even if I keep copies of the string or search its end along the way.

## Other rules
- An empty needle is found at the offset where the search starts.
- A slice's start is checked first, then its end, and then their order.
- After a fault, the machine stays at the instruction that failed, so the next run tries it again.
- A jump to a label that hasn't been placed is a fault only when it's taken.
- Arithmetic that overflows an Int is a fault. The `hash` instruction gives the hash's 64 bits, so its result may be negative.
- A machine's `max_size` only limits its joins, and not the strings that the host puts in its registers.
- `emit` panics if its instruction names a register or a label that the machine doesn't have.
