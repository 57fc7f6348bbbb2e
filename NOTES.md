# Notes

## Open questions
- **Between a result from redone steps and a wrong one, which is a gap of 5% a share of?** It's of the redone result, which is the correct work, as everywhere else. So 100 is apart from a wrong 105.2, though it's within 5% of it. The other way would reject versions whose steps are printed exactly, where more digits can't help.
- **Should a folder that was deleted or moved be made again?** It isn't, as she may have moved it on purpose. A missing file is written again only if its folder is there. Otherwise Ctrl-S says "Not saved" and quitting prints the text, but closing the terminal loses it, despite rule 7.

## Rules that must always hold
1. A student who works from the numbers printed in the question gets the answer in the key.
2. Every exported version meets all of my limits.
3. No mistake that I listed gives the right answer, or one close to it, in any exported version.
4. No two versions share all their values.
5. If I get fewer versions than I asked for, I'm told.
6. The key always matches the questions beside it, and names the mistake behind each wrong result.
7. I never lose what I typed, or the key to questions that I've already handed out. When the editor ends, the text that I edited is in the file or put aside.
8. Every page carries the code of its own key.
9. Text that's put aside never replaces a file.
10. A read-only exercise is never changed.
11. A student who rounds each right answer as the key does, and goes on from it, gets results that the key calls right.
12. Whether a student rounds every earlier answer or none, no listed mistake, made in a part or carried into it, comes close to a result that the key calls right for that part.
13. A printed step reads the same on the page, in the key and on the screen.
14. Closing the terminal during a search never costs me what I typed.
15. Correct work that redoes all the printed steps is never close to a wrong result in the key.

## Other rules
- Arithmetic is exact, so 0.1 + 0.2 equals 0.3. Roots, logarithms, pi and the like are floats, each with a bound on its error. A version is rejected if that error could change a digit of a result or the outcome of a limit.
- Three things are assumed of a float. Two that are known to 12 figures are equal if they agree within their errors. One that could be a tie is one, if its error is under a millionth of the last digit. An angle that a float can't tell from a multiple of 90° is that multiple, so `sin(pi + 1e-16)` is 0.
- Under significant figures, a result that a float can't tell from 0 rejects its version, even if it's 0 on paper, as `ln(2) + ln(3) - ln(6)` is. With decimal places the version is kept.
- A tie rounds away from zero. A result rounded to figures gets an exponent below 0.0001 and from a billion up.
- A limit has to hold with all the right answers unrounded, and with all of them as the key prints them. The key's right answers and wrong results come from unrounded earlier answers.
- When limits are checked against the key, each answer is replaced by the one that's printed, and steps keep their values. They don't follow the rounded answers.
- An also-right result may be far from the right answer, since limits don't apply to it. A small difference of two rounded answers can even be 0, or have the other sign.
- A printed step is its rounded number for every later line, limit and mistake. One that can't be rounded, such as a float with too large an error, rejects its version.
- A printed step depends on every answer that it names, directly or through other lines, even in `0 * q`. That refusal gives the line of the question where it's printed, once the other lines have no problem. A step that only happens to equal an answer isn't refused.
- A printed step may not stand where students would misread it, as in `-{D}` or `1,{D}`, since that would break rule 1. It's refused wherever every range would be. Where only some numbers would be misread, just those versions are rejected: a negative one after a word or before a power, one with an exponent before a power, and one with three whole digits after a number and a space.
- The default gap is 5% of the right answer. Against the result from rounded answers, it's 5% of that result, and has to be there even if that prints the same as the right answer.
- A part depends on every answer that it names, even one that has no effect, as in `0 * R`. Only the lines that lead to a part or a mistake are worked out again from rounded answers or a carried mistake, so no other step can reject a version that way.
- From rounded answers, a mistake gets every earlier answer that it names rounded, even one that its part doesn't use. A step between its own part's answer and the mistake gets that answer unrounded.
- A version in which two mistakes look alike is kept, and the key says which results can't be told apart.
- A mistake with no result, as when it divides by zero, rejects its version. So does one with no result in a part that it's carried into, and a part with none from rounded answers.
- The gap has to be there whether the answer, the wrong result, both or neither are rounded, and a result that's exactly on it is too close. So a result from redone steps is close enough to the answer if any of those four comparisons finds it close. A gap of more than about 600 digits is refused.
- A version is rejected if any formula divides by zero, has no real value, passes about 1e308, or takes the sine, cosine or tangent of more than a million radians. A divisor that a float can't tell from 0 counts as 0, and a negative number has no fractional powers, not even `^(1/3)`.
- A rejected sample is counted once, under the first reason: a repeat, then the steps and the answers, a step that would be misread, the limits, and the parts, each in the order written. Within a part, the order is that of the key. Results that the key doesn't list come after all that, part by part: mistakes from rounded answers, and then redone steps. Five examples are kept for each reason, with the printed steps above any line that has no result.
- A rejection begins with a part's letter if it's about that part's answer or one of its results. A broken limit has no letter, and nor does a step with no result.
- A range's values have up to 18 digits, and are all printed with as many decimal places as the most precise of its ends and step.
- A range is refused where students could read a different number: beside a digit, a decimal point or another range, after a minus sign (`-{T}`), or as part of a grouped number (`1,{P}`, `{P} 000`), an exponent (`{c}e-8`, `5e{n}`) or the whole part of a mixed number (`{d} 1/2`). One with negative values needs brackets before a power, as in `({x})²`. A dash straight after a word, a number or a closing bracket isn't a minus sign, so `5-{n}` is allowed, and a range with negative values can't stand there without a space.
- Before a fraction, a minus sign (−) or a longer dash isn't a hyphen, so `{d}−1/2` is allowed. A fraction may have a range in it, so `{d}-{n}/8` is refused. `{d}²/4` is a square that's divided, and is allowed.
- `{c} × 10^-8`, `{n} million`, `{p}%` and `2 {n}/8` are allowed, and the formulas get just the range's value.
- Multiplication has to be written with `*`, and `log` is refused in favor of `ln` or `log10`.
- Only the first problem in the text is shown, and nothing is sampled or exported until it's mended. Two mistakes of one part can't have one name.
- An answer uses every range that it names, even in `0 * x`. Unused ranges are listed in the question's order, once the text has no problem. The list is cut short after eight rows, which is over 100 short names, so that she can still see her text.
- Ctrl-R proposes about a quarter either way, and keeps the number's sign. It skips numbers in words, such as CO2 and s^-1. It refuses one with commas, and one whose range would be refused, such as either part of 5.67e-8. If another number follows, a refusal moves the cursor just past the refused one, with its exponent, groups of digits or fraction.
- Ctrl-X exports the text as it was at that key. During a long search she can go on typing, the text is saved as usual, and further exports wait their turn. Quitting saves, finishes them, prints how they went and looks at the file again. Closing the terminal or a signal drops them, and may leave a hidden, unfinished folder that the next export removes.
- A short set is exported, with its shortage stated on the screen and at the top of the key. An empty set isn't.
- An export's number follows those in the exports folder, so `wall-1` comes back if it's moved away. Only the code tells the two sets apart.
- If another program changes the file, it isn't overwritten until Ctrl-S is pressed after the warning. After a save fails, the text counts as unsaved until one succeeds, even if the edit is undone. The exception is a read-only file that's read again and found to hold her text, which takes up to a second. A save waits up to 2 s for another editor's.
- Any change to the text counts as editing, even if it's undone. Ctrl-S doesn't, so if she only looked, ending writes nothing and quitting exits with 0, even after "Not saved". Neither Ctrl-S nor ending rewrites a file that still holds the saved text.
- Ctrl-S works while the help is open, but never overwrites from there. If the text isn't saved, it closes the help to show why.
- A save that failed is tried again every second and at the end, so an edited exercise is saved soon after it's made writable, even with no key. A file that's both read-only and changed by another program is reported as read-only first.
- Text that's put aside keeps the exercise's extension, if it has one. The program never removes such a file, so the highest is named at every start until she does. After a signal, the program ends by that signal and not with 1.
- Every kind of line break that's loaded or pasted, such as a word processor's soft one, becomes LF. An edited file is saved that way, with no byte-order mark.
