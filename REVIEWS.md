# Reviews

## 2027-01-09, at 18b2c36
I read the code and ran the built program on a terminal. I tried:
- the ticket's pipe, its other rounding and its five refusals, and both examples' codes
- printed steps that are 0, negative, tiny or huge, the widest range, and extreme powers and counts
- typing up to 30 keys a second during searches with up to 26 parts, and then closing the terminal
- files that are linked, cut short, replaced, moved, read-only or in a missing folder, and ones with long names, CRLF or control characters
- exporting twice, queueing exports, and opening an export's own files
- 882 sessions of 150 random keys, pastes, clicks and resizes, none of which panicked

### Bugs
**1. A student who goes on from a rounded answer, and then makes a listed mistake, can get the right answer.** Export this:

    R is {a = 3} / {b = 20} K/W. The faces are at {Ti = 80} and {To = 20} °C.
    ---
    answer R = a / b [K/W], round 1 figure
    answer Q = (Ti - To) / R [W]
    mistake Forgot To: Ti / R
    versions 1

- **Right:** the version is rejected. A student who writes down the key's R = 0.2, and then forgets To, gets 80 / 0.2 = 400 W, which is the right answer to (b). SPEC.md and rules 3 and 12 rule that out. It's one listed mistake, with every answer rounded, so neither of README.md's two exceptions applies.
- **Seen:** it's exported with `400 W  Right answer`, `300 W  Also right, from rounded answers` and `533 W  Wrong: Forgot To`, and no warning.
- **It's in `examples/parts.txt` too.** In version 13 (Ti=140, To=5, R=0.12), adding the temperatures gives 1210 W. That's about 3% from the right answer of 1170 W, inside the gap of 5%, and the key lists only 1250 W for that mistake.
- NOTES.md does say that mistakes get an answer unrounded, as the ticket on parts asked, but not that this breaks those rules. Mending it would change that example's set and code, so the owner should be told.

**2. A waiting export wipes out the message that the one before it was short, or wasn't written.** Add `limit Q > 2980` to the end of `examples/parts.txt`. Send these keys at once: Ctrl-X, Page Down four times, End, Backspace and Ctrl-X.

- **Right:** the first export's shortage stays on the screen long enough to read. README.md and NOTES.md say that it's stated on the screen as well as in the key (rule 5).
- **Seen:** `Exported to …-1. 23 short: only 7 of 30 versions…` lasts about 25 ms. With no key pressed, it's replaced by `Exported to …-2. 30 of 30 versions found`, and quitting prints nothing. The first folder's key does state its shortage. `Not exported: every sample was rejected.` is wiped out in the same way.
- It also happened with keys 0.4 s apart, during a search of 20 seconds with 13 parts.

### For the owner to decide
I saw each of these. All but the last two are named in README.md or NOTES.md.
1. **Typing can still be lost after Ctrl-X, once the search is over.** With 26 chained parts, 3 mistakes each and `versions 300`, the export takes 16 s, and for most of that no key is read. The screen still says `Sampling: 293 of 300` and `Exporting, once the search is done.`, so it looks like the search of rule 14. I typed 6 s in and closed the terminal, and those words were neither saved nor put aside. With 8 parts and 30 versions, the whole export takes 0.1 s.
2. **A student who works a printed step out again can be marked as making a mistake.** Take r=51, t=2, `let D = 2 * (r + t), round 2 figures`, `answer c = pi * D` and the mistake `pi * (2 * r + t)`. The page has D as 110, and the key has 346 as right and 327 as wrong. Correct work from r and t gives 333, which is nearer the wrong one.
3. **A printed step can lose all its digits, with no warning.** Under `round 2 places`, `let A = pi * (d / 1000)^2 / 4` is handed out as `0.00 m²`, and `10 * A` has the right answer 0.00.
4. **A printed step can be the answer.** With `{D}` in the question, `answer a = D` is accepted, and the page shows the key's number.
5. **An also-right result can break a limit.** With answers x = 1004, y = 1001 and `d = x - y`, and `limit d > 0`, the key calls both 3.00 and 0 right.
6. **A `#` line above the dashes is printed on every page,** such as `# the answer is 2a`. The help lists notes under "Below a line of ---", but README.md just says that such a line is a note.
7. **A minus sign that's set off from a range isn't noticed.** `-${a = 1 to 9}` and `− {b = 1 to 9} °C` print as `-$8` and `− 9 °C`, and the formulas get 8 and 9.

## 2027-01-09, a second review, at 4bea01e
The code is as it was for the review above, so its findings stand. I read the code, and ran the built program on a terminal, where that review hadn't looked. I tried:
- a file that's deleted or replaced *after* her last edit, two editors on one file, two exports at once, hard links and private files
- Latin-1 and UTF-16 files, odd arguments, and SIGINT, SIGQUIT, SIGTERM and SIGHUP just after typing
- 32 editing keys, undoing and redoing a whole session, and pastes with tabs, emoji or 300 KB of text
- typographic spaces, fractions, times and exponents beside a range, a printed step and Ctrl-R
- compound interest, a decay that underflows, up to 1,000 ranges, 100 mistakes, and `versions 200000`
- gaps that README.md and NOTES.md name, and that the review above doesn't list

### Bugs
**1. Ctrl-S does nothing if the file was deleted or replaced after her last edit, and quitting then loses her text.** Open a copy of `examples/wall.txt`, type `Mine `, and wait two seconds. From another terminal, delete the file. Press Ctrl-S, and then Ctrl-Q.

- **Right:** the editor has the only copy, so Ctrl-S writes it, or the screen says "Not saved" and quitting puts it aside. Rule 7 is that she never loses what she typed, and this isn't among README.md's ways to lose it. One more typed letter before quitting does bring the whole file back.
- **Seen:** the title has no `*`, and there's no warning. The program prints nothing and exits with 0, and the folder is empty. Closing the terminal loses the text too.
- It's the same if the old text is copied over the file, as a sync program might do. `Mine ` is on the screen, and is nowhere after Ctrl-S and Ctrl-Q.
- It's the same with two editors on one file. Type `AAA ` in one, and then `BBB ` in the other, which warns. Press Ctrl-S there. The first never warns, even at Ctrl-S, and `AAA ` is gone when it quits.

**2. A range is accepted as the whole part of a mixed number if the space is a no-break or a thin one.** Export this, with U+00A0 in place of the space before `½`, as in text pasted from a web page:

    A pipe is {d = 2} ½ in across. What is its radius?
    ---
    answer r = d / 2
    versions 1

- **Right:** it's refused, as it is with a plain space. NOTES.md says that a range is refused as "the whole part of a mixed number", since that breaks rule 1. A student gets 1.25.
- **Seen:** the page says `2 ½ in`, and the key says `1.00  Right answer`, with no warning.
- U+2009 and U+202F are accepted too, and so are `{d = 2 to 9}¹⁄₂`, `{d = 2 to 9}-1/2 in` and a printed step before U+00A0 and `½`. Ctrl-R makes such a range itself, from `2 ½` with U+00A0 or U+2009, or from `2-1/2`.

### For the owner to decide
I saw each of these. Numbers 2 to 6 are named in README.md or NOTES.md.
1. **Nothing warns of a range that no formula uses.** Write `A wall is 20 cm thick` with `answer q = 0.72 * 50 / (20 / 100)`, and press Ctrl-R and Ctrl-X. The walls are 21, 25 and 17 cm thick, and the key gives 180 for them all. She may want a number as a distraction, but this is also what happens whenever she forgets to change the formula after Ctrl-R.
2. **A student who rounds only some answers can be marked as making a mistake.** Take answers R1 = 1.04 (2 figures), R2 = 0.54 (1 figure) and `d = R1 - R2`, with the mistake `R1 - R2 - 0.04`. Correct work from 1.0 and 0.54 gives 0.460, which is just what the key lists as wrong.
3. **Whether a limit holds for the key depends on how it's written.** With T = 20.04, printed as 20.0, and Ta = 20, `limit T - Ta > 0` rejects the version. With `let rise = T - Ta` and `limit rise > 0`, it's exported.
4. **A mistake with a tiny result rejects every version, under the default rounding.** In a cooling problem, `answer T = T0 * exp(-t * 60 / tau)` has the mistake `T0 * exp(-t * 60 * tau)`, with t from 1 to 5 and tau from 20 to 40. All 10,605 samples are rejected, as that "can't be calculated precisely enough", though the student would plainly get 0. With `round 2 places` it's exported, but the screen doesn't suggest that.
5. **Widening a range can make a full set short.** With `{a = 1 to 30}`, `{b = 1 to 3333}` and `limit b = 7`, all 30 versions are found. With 3334, only 23 are. The shortage is reported, with "More may exist".
6. **An export can't be called off, except by closing the terminal or by a signal.** Press Ctrl-C a second into the ticket's case 7. The screen freezes for about 20 s, and more presses of Ctrl-C or Esc do nothing.
7. **If she types during a long export, as README.md says she may, its outcome is gone at her next key.** In case 7, at four keys a second, `Not exported: every sample was rejected.` showed for about 0.2 s, and quitting printed nothing. This is like bug 2 of the review above, but needs no second export.
8. **Ctrl-X doesn't notice that another program has changed the file.** I changed k from 0.72 to 0.99 in the file, and the open editor exported with 0.72, and no warning. The pages and the key do agree.
9. **A private exercise's copies aren't private.** With the mode 600 or 400 and the usual umask, the key and the text that's put aside get 644. Saving also parts the file from any hard link, which keeps the old text.
10. **A range drops leading zeros,** so `3:{m = 00 to 09} pm` prints as `3:3 pm`. Ctrl-R makes such a range from `3:05`.
