# Word Problem Variants
A full-screen editor that turns the numbers in a question into ranges, and samples versions as you type. It rejects those that break your limits, or in which a common mistake would give the right answer, and shows you why. Then it exports a question for each student, with a key that names each wrong result.

    stet build
    tmp/main examples/wall.txt

Name a file that doesn't exist to start a new exercise. It's plain text, and is saved as you type.

| Key | What it does |
|-|-|
| Ctrl-R | Turns the number at the cursor, or the next one, into a range. It passes over the 10 of `10^-7` or `10⁻⁷`, and after a refusal the next press goes on to the following number |
| Tab | Moves between the text, the list of samples and their details |
| Ctrl-S | Makes sure that the file holds your text, or says why it doesn't |
| Ctrl-X | Exports |
| Ctrl-Z, Alt-Z | Undo and redo |
| F1, Ctrl-Q | Help and quit |

## Writing an exercise
    A wall is {L = 10 to 40 step 5} cm thick and conducts {k = 0.50 to 0.90} W/(m·K). Its faces
    are at {Ti = 60 to 180} °C and {To = 0 to 40} °C. What is the heat flux?
    ---
    let d = L / 100
    answer q = k * (Ti - To) / d [W/m²]
    limit 100 <= q < 800
    mistake Left the thickness in cm: k * (Ti - To) / L
    mistake Added the temperatures: k * (Ti + To) / d
    versions 30

A range with no `step` steps by its last decimal place. `{g = 9.81}` is a fixed value, `{L}` repeats one, and `{{` and `}}` print braces. A range is refused where students would read another number, as in `1,{P}`, `-{T}` or `{c}e-8`, so put the whole number, with its sign, in the range. `{c} × 10^-8`, `{n} million`, `{p}%` and `2 {n}/8` are allowed, but the formulas get just the range's value, so write the rest there, as in `c * 10^-8` or `p / 100`.

A range or a printed step is also refused if it's followed on its line by a fraction (`½`, `1/2`, `1⁄2` or `¹⁄₂`), with nothing between them, only spaces of any kind or tabs, or only a hyphen. Ctrl-R refuses such a number too. That's the limit: `{d} - 1/2`, `{d} and a half` and a fraction on the next line are allowed, and the formulas get just d.

The screen names each range with more than one value that no answer uses, directly or through other lines, as in `No answer uses x1`. Limits and mistakes don't count as uses. You can still export, since you may want a distraction. An old number that's left beside the range's name in a formula isn't noticed, so check the formula after Ctrl-R.

Formulas have `+ - * / ^`, `pi`, and the functions that F1 lists. They can use any name from the lines above them. Limits compare with `< <= > >= = !=`. A version is rejected if a root, a logarithm or the like can't be calculated to as many digits as the key prints. A line that starts with `#` is a note. These settings are optional:

| Default | Meaning |
|-|-|
| `versions 20` | How many versions to make |
| `round 3 figures` | How the key rounds results. `round 2 places` works too |
| `gap 5%` | A mistake's result has to be further than this from the answer. `gap 0.5` is in the answer's unit |
| `seed 1` | The same text always gives the same versions, so change this for others |

A range's values have up to 18 digits, and a gap up to about 600.

## Printing a step
    A pipe of radius {r = 20} mm has {t = 10 to 20 step 5} mm of insulation, so it's {D} mm across.
    The air is at {Ta = 22} °C ({F} °F). …
    ---
    let F = Ta * 9 / 5 + 32, round 0 places
    let D = 2 * (r + t)

A name in braces can be that of a `let` step, anywhere in the question and as often as you like. It's printed as the key prints results, with the exercise's rounding unless its line ends with its own. In the key and on the screen, printed steps follow a version's values, in the order of their lines: `r=20, t=15, Ta=22, F=72, D=70.0`.

- **Formulas and limits get a printed step as students see it.** Above, F is 72 and not 71.6.
- **A step has to be printed with enough digits.** Each part that depends on a printed step is worked once more, with no step or answer rounded. A version is rejected unless that result is within the gap of the right answer, and beyond the gap from each wrong result in the key. The key doesn't list it. Redoing only some steps isn't covered, and nor is redoing one and also making a mistake.
- You can't print an answer, or a step that depends on one. Nor can you round a step that isn't printed, or give any step a gap.
- A step is refused where students would read another number, as in `-{D}` or `1,{D}`. If only some of its numbers would be misread, as a negative one is in `{D}²`, those versions are rejected. Write `({D})²` to keep them.

## Questions with parts
    answer R = L / 100 / (k * A) [K/W], round 2 figures
    mistake Forgot the area: L / 100 / k
    answer Q = (Ti - To) / R [W]
    mistake Added the temperatures: (Ti + To) / R

An exercise can have up to 26 answers, which are parts (a), (b) and so on, as in `examples/parts.txt`. You word the question yourself. A mistake belongs to the nearest answer above it, or to (a) if there's none, and its name need only be unique in its part. An answer line may end with its own rounding, its own gap or both, as in `, round 1 place, gap 0.5`, and these apply to all of that part's results.

Later lines get an earlier answer unrounded. Limits have to hold with all the right answers unrounded, and with all of them as the key prints them.

Each part is also worked a second way, in which every answer is rounded before a later line uses it. Steps aren't rounded unless they're printed, and limits don't apply. If that prints differently, the key lists it as also right.

If a part's formula names an earlier answer, directly or through other lines, each of that part's own mistakes is carried into it, unrounded and one at a time. A version is rejected unless every wrong result, own or carried, is beyond the gap from both the right answer and the second way's result, and all of them can be calculated.

The same goes for each mistake when it's made from rounded answers, though the key has no lines for those results. A carried mistake is then worked that way in its own part, and rounded as that part is. A mistake that names its own part's answer gets the second way's result, unrounded.

      (b) Q
         864 W  Right answer
         875 W  Also right, from rounded answers
        1110 W  Wrong: Added the temperatures
         216 W  Wrong, carried from (a): Forgot the area

- **A mistake that cancels out in a later part rejects every version,** unless that part avoids earlier answers. With `answer D = Q * R`, a wrong R still gives the right D, so write `answer D = Ti - To`.
- **An also-right result may be far from the right answer,** since limits don't apply to it. A small difference of two rounded answers can even be 0, or have the other sign.
- **The key covers neither two mistakes at once, nor rounding only some answers.**

## Exporting
Each export is a new folder, such as `exports/wall-1`, so an earlier key is never replaced. `--out FOLDER` puts it somewhere other than `exports`. It holds `questions/01.txt` and so on, a copy of the exercise, and `key.txt`, which has an entry like this for each version:

    Version 01: L=35, A=4.0, k=0.72, Ti=70, To=12
       477 W  Right answer
      4.77 W  Wrong: Left the thickness in cm
       675 W  Wrong: Added the temperatures
      2720 W  Wrong: Added 273 to the difference
       119 W  Wrong: Gave the flux

Each set has a code of six capitals or digits, without 0, O, 1 or I. A page begins like `wall-1 (set K7M2QX), version 01`, and its key like `Key to wall-1 (set K7M2QX)`, so compare the codes before you mark. The code depends only on the printed questions and the key's entries, in order, so the same set always gets the same one. Two different sets can share a code by chance, about once in a billion pairs.

Ctrl-X exports the text as it was when you pressed it. If the search is long, you can go on typing, and your text is saved as at any other time. Quitting waits for the export, and closing the terminal drops it. A search looks at the keyboard 20 times a second. Once it's over, keys wait while the key and the pages are written, and one that hasn't reached the screen can't be saved.

If there are too few good versions, the screen and the top of the key say how many are missing. With up to 100,000 combinations of values, all are tried before that's reported. With more, 100,000 are drawn at random, and the report says that others may exist.

## When the text can't be saved
The screen says "Not saved", and why. A file that nobody has permission to write is never changed, even by Ctrl-S or for root. You can still edit, sample and export, and the text is saved once you make the file writable. If you undo your edits, so that the text is what the file holds, the warning goes and there's nothing to save.

If the file is deleted or changed after your last edit, that's noticed at your next edit, at Ctrl-S and when the program ends. A missing file is written again. A changed one gets a warning, and the next Ctrl-S overwrites it. If you only looked, ending writes nothing.

If the program ends with edited text that it can't save, whether you quit, close the terminal or stop it by SIGTERM, it puts the text beside the exercise in a new file, such as `wall.unsaved-1.txt`. The number is above those of any that are there, and no file is replaced. Quitting also prints the text, names that file or says that it couldn't be written, and exits with 1. When you next open the exercise, the screen names the highest such file until your first key.

Text that isn't saved can still be lost:
- in a power cut, a crash or a `kill -9`
- if you close the terminal when the new file can't be written either, as on a full disk, or in a folder that's gone or that you may not change
- if the program is still busy 5 seconds after the terminal closes or SIGTERM arrives, as with a stalled disk, or an exercise so large that a single version takes that long

If the exercise's folder is deleted or moved, it isn't made again.

The program may change any file that you may, since package.stet says `may edit anything`. Text that can't be saved has to go beside the exercise, wherever that is, and package.stet has no way to name an argument's folder. Allowing only the working folder would lose the text of an exercise outside it. It's proved that only saving, putting text aside and exporting write files.

## What's proved, and what's tested
The proofs start from the exercise as the program read it, and end at the text that's handed over to be written. They cover the calls that finish, so they don't rule out a crash. These jobs are only tested, and a slip in one could break several rules:
- **Reading the exercise:** its ranges, formulas, limits and settings, what each name means, which rounding and gap each line gets, which mistakes go with each part, and which lines lead to each part and mistake.
- **Evaluating a formula,** apart from the exact arithmetic under "Formulas" below. That includes the error bound of a root, a logarithm or the like, and how such a number is rounded.
- **The screen and the disk:** what's shown, what each key does, and the bytes that reach a file.

The numbers here are those of the rules in NOTES.md.

| Rule | What's proved | Where the proof stops |
|-|-|-|
| 1. The key follows from the printed numbers | Each value is one of its range's. Values and printed steps appear where their braces stood, and the formulas get just the numbers that are printed. A printed step is its formula's result, rounded. The rest of the question is unchanged, but for doubled braces and space at the ends. Fractions are rounded correctly, and the key prints the rounded number. | Whether the text beside a number changes how it's read is only tested. For a student who works a printed step out again, see rule 13. |
| 2. The limits hold | No version is kept unless it meets every limit, with all the answers unrounded, and with all as the key prints them. Fractions are compared exactly. Other numbers have to differ by more than their error bounds, or else be known to 12 figures, and then count as equal. | Limits don't apply to an also-right result. |
| 3. No mistake, own or carried, is close to a right result | No version is kept unless every wrong result is beyond the gap from the right answer, whether either, both or neither is rounded. Fractions are compared exactly, and other numbers with their error bounds counted against them. A part lists every mistake of its own, and of each earlier part that it depends on. A carried result comes from putting the mistake's unrounded result in place of the earlier answer, and working down from there. In every part after the first, each mistake is also worked out with every earlier answer rounded, a wrong one included. No version is kept unless each of these wrong results is beyond the part's gap from both the right answer and the result from rounded answers. | A student who rounds only some answers, or makes two mistakes, isn't covered. As in rule 11, only the lines that lead to a part or a mistake are worked out again. The order of a part's mistakes is only tested. |
| 4. No two versions are the same | No two share all their values. | |
| 5. A shortage is reported | The top of a short set's key says how many versions are missing. It says "Every combination of values was tried" only if every good version was kept, and "More may exist" if any was missed. A search gives up only after 100,000 tries, among more combinations than that. Every sample is kept or counted as rejected. It's rejected only if it's a repeat, breaks rule 2, 3 or 13, has a step that would be misread, or has no result. | Deciding that a formula has no result that can be printed, and the reason given for a rejection, are only tested. Nothing is proved of the message on the screen. |
| 6. The key matches the questions | Each version has one page and one entry in the key, under the same number, and there are no others. The entry has that version's values. For each part, it has the right answer, any also-right result, and each wrong result beside its mistake and any part that it was carried from. | The note that two mistakes look alike, each part's letter and title, and the rest of the key's heading are only tested. |
| 7. Nothing is lost | An automatic save of a change, and every Ctrl-S, either writes the text, finds it in the file already, or records a problem. A save skips the check for another program's change only after one was found, and the warning then goes only if the text was saved. When the editor closes after any edit, it writes the text, finds it in the file, or hands all of it over to be put aside. With no edit, it neither saves nor puts aside. An export never asks to replace a folder, and only saving, putting aside and exporting write files. | This covers only typing that has reached the editor. Comparing the file with the text, noticing an edit, when saves happen, that every way of ending closes the editor, and what survives a crash, a power cut or a failing disk are only tested, on a simulated machine. That a search stops in time to close the editor is only tested, on a real terminal. Keys that haven't reached the screen are lost, as "Exporting" explains. |
| 8. A page has its key's code | Every page and the key have one title. Its code is worked out from the questions on those pages and the entries in that key, and from nothing else. | The form of the code, and that different sets get different codes, are only tested. |
| 9. Putting text aside replaces nothing | It's only ever written in a way that refuses a name that's taken. | The file's name and number are only tested. On a disk with neither hard links nor a rename that refuses a taken name, a file made in the same instant could be replaced. |
| 10. A read-only exercise isn't changed | Every save, even by Ctrl-S, first looks at the file's permissions, and goes on only if someone may write it or it's missing. | A file that's made read-only while a save is under way isn't noticed by that save. |
| 11. Going on from rounded answers is right | A part that depends on an earlier one is also worked out with each earlier answer rounded as the key prints it. Only printed steps are rounded on the way. The key has that result, as the right answer or as also right. | Only the lines that the part names, directly or through others, are worked out again. That no other line could affect it is only tested. |
| 12. A printed step reads the same everywhere | A version has one text for each printed step. Its page and its entry in the key both use that text, and the key lists the steps after the values, in the order of their lines. | That the screen shows the same text is only tested. |
| 13. Redoing the printed steps isn't marked wrong | A part that depends on a printed step is also worked out with nothing rounded on the way. No version is kept unless that result is clear of each of the part's wrong results in the key, by the test of rule 3, and is close to the right answer by the same test. | Redoing only some steps, rounding an answer on the way, or also making a mistake isn't covered. As in rule 11, only the lines that lead to the part are worked out again. |

**Giving the answer away.** An exercise is accepted only if its question prints no answer, and no step that's worked out from one. Finding the names in the question and in each formula is only tested. A printed step may still equal an answer, as in `answer a = D`.

**Formulas.** Each of `+ - * /` on two fractions is proved to give the exact result, if it gives one and no number in it reaches 1,000 bits, which is about 300 digits. So is `^`, whenever its result is kept as a fraction. Choosing and ordering those operations, the functions, and arithmetic on floats are only tested. The rules above are proved of the program's own evaluation, so they would share a slip in it.

**Also only tested:** Ctrl-R, the notice of ranges that no answer uses, and that an export's versions come from the text as it was at Ctrl-X.

**Tests of the built program.** Two scripts mark its exports with Python's fractions, from the printed questions. One has every good version of a wall with 96,075 combinations, and the other has 200 random exercises. A third marks 200 that have roots, logarithms and the like, to 150 figures. A fourth marks 700 with parts, 400 of them with printed steps, and one with 26. Two more end it on a real terminal, while it can't save or during a long Ctrl-X, and look for the text.
