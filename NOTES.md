# Notes

## Open questions about the spec
- Do positions count bytes or characters? They count bytes of UTF-8, so finding one never needs a scan. A position inside a character is refused, and never rounded.
- What is a character? A Unicode code point. A cut may fall between a letter and its combining accent, and nothing is normalized.
- What is a tiny slice? One that's less than a quarter of the buffer that it would borrow from.

## Rules that must always hold
1. A string has exactly the characters that I joined and cut, whatever forms it passed through.
2. Strings with the same characters compare and hash alike, whatever their form.
3. Nothing that I do changes a string that someone else holds.
4. No character is ever cut in half.
5. A tiny slice never keeps a huge parent alive.
6. A million appends take roughly linear time, even if I keep or read the string along the way.
