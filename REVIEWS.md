# Reviews

## 2027-01-09, at 18b2c36
I read the code and ran the built program on a terminal. I tried:
- the ticket's pipe, its other rounding and its five refusals, and both examples' codes
- printed steps that are 0, negative, tiny or huge, the widest range, and extreme powers and counts
- typing up to 30 keys a second during searches with up to 26 parts, and then closing the terminal
- files that are linked, cut short, replaced, moved, read-only or in a missing folder, and ones with long names, CRLF or control characters
- exporting twice, queueing exports, and opening an export's own files
- 882 sessions of 150 random keys, pastes, clicks and resizes, none of which panicked

### Bugs
**1. A student who goes on from a rounded answer, and then makes a listed mistake, can get the right answer.** Export this:

    R is {a = 3} / {b = 20} K/W. The faces are at {Ti = 80} and {To = 20} °C.
    ---
    answer R = a / b [K/W], round 1 figure
    answer Q = (Ti - To) / R [W]
    mistake Forgot To: Ti / R
    versions 1

- **Right:** the version is rejected. A student who writes down the key's R = 0.2, and then forgets To, gets 80 / 0.2 = 400 W, which is the right answer to (b). SPEC.md and rules 3 and 12 rule that out. It's one listed mistake, with every answer rounded, so neither of README.md's two exceptions applies.
- **Seen:** it's exported with `400 W  Right answer`, `300 W  Also right, from rounded answers` and `533 W  Wrong: Forgot To`, and no warning.
- **It's in `examples/parts.txt` too.** In version 13 (Ti=140, To=5, R=0.12), adding the temperatures gives 1210 W. That's about 3% from the right answer of 1170 W, inside the gap of 5%, and the key lists only 1250 W for that mistake.
- NOTES.md does say that mistakes get an answer unrounded, as the ticket on parts asked, but not that this breaks those rules. Mending it would change that example's set and code, so the owner should be told.

**2. A waiting export wipes out the message that the one before it was short, or wasn't written.** Add `limit Q > 2980` to the end of `examples/parts.txt`. Send these keys at once: Ctrl-X, Page Down four times, End, Backspace and Ctrl-X.

- **Right:** the first export's shortage stays on the screen long enough to read. README.md and NOTES.md say that it's stated on the screen as well as in the key (rule 5).
- **Seen:** `Exported to …-1. 23 short: only 7 of 30 versions…` lasts about 25 ms. With no key pressed, it's replaced by `Exported to …-2. 30 of 30 versions found`, and quitting prints nothing. The first folder's key does state its shortage. `Not exported: every sample was rejected.` is wiped out in the same way.
- It also happened with keys 0.4 s apart, during a search of 20 seconds with 13 parts.

### For the owner to decide
I saw each of these. All but the last two are named in README.md or NOTES.md.
1. **Typing can still be lost after Ctrl-X, once the search is over.** With 26 chained parts, 3 mistakes each and `versions 300`, the export takes 16 s, and for most of that no key is read. The screen still says `Sampling: 293 of 300` and `Exporting, once the search is done.`, so it looks like the search of rule 14. I typed 6 s in and closed the terminal, and those words were neither saved nor put aside. With 8 parts and 30 versions, the whole export takes 0.1 s.
2. **A student who works a printed step out again can be marked as making a mistake.** Take r=51, t=2, `let D = 2 * (r + t), round 2 figures`, `answer c = pi * D` and the mistake `pi * (2 * r + t)`. The page has D as 110, and the key has 346 as right and 327 as wrong. Correct work from r and t gives 333, which is nearer the wrong one.
3. **A printed step can lose all its digits, with no warning.** Under `round 2 places`, `let A = pi * (d / 1000)^2 / 4` is handed out as `0.00 m²`, and `10 * A` has the right answer 0.00.
4. **A printed step can be the answer.** With `{D}` in the question, `answer a = D` is accepted, and the page shows the key's number.
5. **An also-right result can break a limit.** With answers x = 1004, y = 1001 and `d = x - y`, and `limit d > 0`, the key calls both 3.00 and 0 right.
6. **A `#` line above the dashes is printed on every page,** such as `# the answer is 2a`. The help lists notes under "Below a line of ---", but README.md just says that such a line is a note.
7. **A minus sign that's set off from a range isn't noticed.** `-${a = 1 to 9}` and `− {b = 1 to 9} °C` print as `-$8` and `− 9 °C`, and the formulas get 8 and 9.
