# Notes

## Rules that must always hold
1. A student who works from the numbers printed in the question gets the answer in the key.
2. Every exported version meets all of my limits.
3. No mistake that I listed comes close to a result that the key calls right. That holds whether it's made in that part or carried into it, and whether the student rounds every earlier answer or none.
4. No two versions share all their values.
5. If I get fewer versions than I asked for, I'm told.
6. The key always matches the questions beside it, and names the mistake behind each wrong result.
7. I never lose what I typed, or the key to questions that I've already handed out. When the editor ends, even if I close the terminal during a search, the text that I edited is in the file or put aside.
8. Every page carries the code of its own key.
9. Text that's put aside never replaces a file.
10. A read-only exercise is never changed.
11. A student who rounds each right answer as the key does, and goes on from it, gets results that the key calls right.
12. A printed step reads the same on the page, in the key and on the screen.
13. Correct work that redoes all the printed steps is never close to a wrong result in the key.

## Other rules

### Reading an exercise
- Only the first problem in the text is shown, and nothing is sampled or exported until it's mended. A printed step that would give an answer away is reported last, at its line of the question.
- A range's values are all printed with as many decimal places as the most precise of its ends and step.
- Only a printed step can be rounded, and no step can have a gap. A mistake's name need only be unique in its part.
- Multiplication has to be written with `*`, and `log` is refused in favor of `ln` or `log10`.
- A line depends on everything that it names, directly or through other lines, even in `0 * x`. That decides which mistakes are carried into a part, which steps may be printed and which ranges are unused. Printing a step isn't a use.
- Unused ranges are listed in the question's order, once the text has no problem. The list is cut short after eight rows, which is over 100 short names, so that she can still see her text.

### Numbers that would be misread
- No range or printed step may stand where students could read a different number, since that would break rule 1.
  - Any number is misread beside a digit, a decimal point or another range, after a minus sign (`-{T}`), in a grouped number (`1,{P}`, `{P} 000`), in an exponent (`{c}e-8`, `5e{n}`) and as the whole part of a mixed number (`{d} 1/2`, `{d}-{n}/8`).
  - A mixed number's fraction (`½`, `1/2`, `1⁄2` or `¹⁄₂`) follows on the same line, after nothing, only spaces of any kind or tabs, or only a hyphen. So `{d} - 1/2` is allowed.
  - A negative number is also misread straight after a word, a number or a closing bracket, and before a power (`{x}²`). So is a number with an exponent before a power, and one with three whole digits after a number and a space.
  - A dash straight after a word, a number or a closing bracket isn't a minus sign, so `5-{n}` is allowed. A minus sign (−) or a longer dash isn't a hyphen, so `{d}−1/2` is allowed. So are `({x})²` and `{d}²/4`, which is a square that's divided.
  - A range is judged by its ends, so it's refused if any number between them would be misread, even one that it steps over. A printed step is refused only where any number would be misread. Elsewhere it's judged by each of its numbers, and just those versions are rejected.

### Arithmetic
- Arithmetic is exact, so 0.1 + 0.2 equals 0.3. Roots, logarithms, pi and the like are floats, each with a bound on its error. A version is rejected if that error could change a digit of a result or a printed step, or the outcome of a limit.
- Three things are assumed of a float. Two that are known to 12 figures are equal if they agree within their errors. One that could be a tie is one, if its error is under a millionth of the last digit. An angle that a float can't tell from a multiple of 90° is that multiple, so `sin(pi + 1e-16)` is 0.
- Under significant figures, a result that a float can't tell from 0 rejects its version, even if it's 0 on paper, as `ln(2) + ln(3) - ln(6)` is. With decimal places the version is kept.
- A formula has no result if it divides by zero, has no real value, passes about 1e308, or takes the sine, cosine or tangent of more than a million radians. A divisor that a float can't tell from 0 counts as 0, and a negative number has no fractional powers, not even `^(1/3)`.
- A tie rounds away from zero. A result rounded to figures gets an exponent below 0.0001 and from a billion up.

### Keeping or rejecting a version
- A version is rejected if any step, answer, limit or mistake has no result. The same goes for a part or a mistake that's worked again, from rounded answers, a carried mistake or redone steps, but then only the lines that lead to it are worked.
- When limits are checked against the key, each answer is replaced by the one that's printed, and steps keep their values. They don't follow the rounded answers.
- An also-right result is listed only if it prints differently from the right answer. No step is rounded on the way to it, unless it's printed.
- The key's carried results come from the mistake's unrounded result. From rounded answers, a carried mistake is worked that way in its own part, and rounded as that part is.
- From rounded answers, a mistake gets every earlier answer that it names rounded, even one that its part doesn't use. Its own part's answer isn't rounded, for it or for a step between them.
- A gap in percent is a share of the correct work: the right answer, the result from rounded answers, or the result from redone steps. So a redone 100 is clear of a wrong 105.2, though it's within 5% of it. Between redone steps and the right answer, it's a share of the answer.
- The gap has to be there whether one result, the other, both or neither is rounded, and a result that's exactly on it is too close. It's needed from the result from rounded answers even if that prints the same as the right answer. A result from redone steps is close enough to the answer if any of those four comparisons finds it close.
- A version in which two mistakes look alike is kept, and the key says which results can't be told apart.
- A rejected sample is counted once, under the first reason: a repeat, then the steps and the answers, a step that would be misread, the limits, and the parts, each in the order written. Within a part, the order is that of the key. Results that the key doesn't list come after all that, part by part: mistakes from rounded answers, and then redone steps.
- Five examples are kept for each reason, with the printed steps above any line that has no result. A reason begins with a part's letter if it's about that part's answer or one of its results. A broken limit has no letter, and nor does a step with no result.

### Editing, exporting and saving
- Ctrl-R proposes about a quarter either way, and keeps the number's sign. It skips numbers in words, such as CO2 and s^-1, and the 10 of `10^-7` or `10⁻⁷`. It refuses one with commas, and one whose range would be refused, such as either part of 5.67e-8. If another number follows, a refusal moves the cursor just past the refused one, with its exponent, groups of digits or fraction.
- A long search looks at the keyboard 20 times a second, the text is saved as usual, and further exports wait their turn. Quitting saves, finishes them, prints how they went and looks at the file again. An export that's called off may leave a hidden, unfinished folder, which the next export removes.
- A short set is exported, and an empty one isn't. Printed steps are listed in the order of their lines, in the key and on the screen.
- A code is six capitals or digits, without 0, O, 1 or I. It depends only on the printed questions and the key's entries, in order.
- An export's number follows those in the exports folder, so `wall-1` comes back if it's moved away. Only the code tells the two sets apart.
- Any change to the text counts as editing, even if it's undone. Ctrl-S doesn't, so if she only looked, quitting exits with 0, even after "Not saved". Neither Ctrl-S nor ending rewrites a file that still holds the saved text.
- A save that failed is tried again every second and at the end, and the text counts as unsaved until one succeeds, even if the edit is undone. The exception is a read-only file that's read again and found to hold her text, which clears the warning within a second.
- A save waits up to 2 s for another editor's. A file that's both read-only and changed by another program is reported as read-only first.
- Ctrl-S works while the help is open, but never overwrites from there. If the text isn't saved, it closes the help to show why.
- Text that's put aside keeps the exercise's extension, if it has one. Its number is above those of any that are there, and quitting names the file or says that it couldn't be written. The program never removes such a file, so the highest is named at every start, until her first key. After a signal, the program ends by that signal and not with 1.
- Every kind of line break that's loaded or pasted, such as a word processor's soft one, becomes LF. An edited file is saved that way, with no byte-order mark.
