# Word Problem Variants
This is a full-screen editor for a teacher who wants to give each student a different version of one question. You turn the question's numbers into ranges, and write its solution, its limits and the mistakes that students often make. As you type, the editor samples versions, and shows why it rejects any that break a limit or in which a mistake would give the right answer. Then it exports a page for each student, and a key that names each wrong result.

## Writing and exporting an exercise
Build the program, and open a file. A name that doesn't exist starts a new exercise, and `examples/` has two finished ones.

    stet build
    tmp/main flux.txt

Type or paste this exercise. The question is above the dashes, and its solution is below them.

```
A wall is {L = 10 to 40 step 5} cm thick and conducts {k = 0.50 to 0.90} W/(m·K).
Its faces are at {Ti = 60 to 180} °C and {To = 0 to 40} °C. What is the heat flux?
---
# The formula needs the thickness in metres.
let d = L / 100
answer q = k * (Ti - To) / d [W/m²]
limit 100 <= q < 800
mistake Left the thickness in cm: k * (Ti - To) / L
mistake Added the temperatures: k * (Ti + To) / d
versions 2
```

Press Ctrl-X to export it. That makes the folder `exports/flux-1`, with a page for each version, the key and a copy of the exercise. This is `questions/1.txt`:

```
flux-1 (set KNVZCB), version 1

A wall is 30 cm thick and conducts 0.71 W/(m·K).
Its faces are at 129 °C and 16 °C. What is the heat flux?
```

This is `key.txt`:

```
Key to flux-1 (set KNVZCB)
2 of 2 versions found, in 3 tries.
Results are rounded to 3 significant figures.
Each wrong result is more than 5% away from the right answer.

Version 1: L=30, k=0.71, Ti=129, To=16
   267 W/m²  Right answer
  2.67 W/m²  Wrong: Left the thickness in cm
   343 W/m²  Wrong: Added the temperatures

Version 2: L=40, k=0.72, Ti=172, To=39
   239 W/m²  Right answer
  2.39 W/m²  Wrong: Left the thickness in cm
   380 W/m²  Wrong: Added the temperatures
```

Each export gets a new folder, so an earlier key is never replaced. `--out FOLDER` puts it somewhere other than `exports`. The same set of questions always gets the same code, so compare a page's code with the key's before you mark. If there are too few good versions, the screen and the top of the key say how many are missing.

### The question
A range with no `step` steps by its last decimal place. `{g = 9.81}` is a fixed value, `{L}` repeats a value, and `{{` and `}}` print braces. A range is refused where students would read another number, as in `-{T}` or `1,{P}`, so put the whole number and its sign inside the range.

The screen names each range that varies but that no answer uses. Limits and mistakes don't count as uses. You can still export, since you may want a distraction.

### The solution
A `let` line is a step, and an `answer` line may end with a unit in square brackets. A `limit` compares with `< <= > >= = !=`. A `mistake` says what a student did, and gives the formula for her result. Formulas have `+ - * / ^`, `pi` and the functions that F1 lists, and can use any name from the lines above them.

Below the dashes, a line that starts with `#` is a note. Above them, it's printed like the rest of the question. These settings are optional:

| Default | Meaning |
|-|-|
| `versions 20` | This is how many versions to make. |
| `round 3 figures` | This is how the key rounds. `round 2 places` works too. |
| `gap 5%` | A wrong result has to be further than this from the answer. `gap 0.5` is in the answer's unit. |
| `seed 1` | The same text always gives the same versions, so change this for others. |

### The keys
| Key | What it does |
|-|-|
| Ctrl-R | It turns the number at the cursor, or the next one, into a range. |
| Tab | It moves between the text, the list of samples and their details. |
| Ctrl-S | It makes sure that the file holds your text, or says why it doesn't. |
| Ctrl-X | It exports the text as it is then. You can type on during a long search. |
| Ctrl-Z, Alt-Z | They undo and redo. |
| F1 | It shows the help. |
| Ctrl-Q | It quits, once any export is finished. |

## Questions with parts
Each `answer` line is a part, lettered (a), (b) and so on. A mistake belongs to the nearest answer above it, or to (a) if there's none. An answer may end with its own rounding, its own gap or both, as in `, round 1 place, gap 0.5`, and these apply to all of that part's results.

```
A wall is {L = 20 to 40 step 5} cm thick, has an area of {A = 2 to 6} m² and conducts
{k = 0.72} W/(m·K). Its faces are at {Ti = 80 to 180} °C and {To = 0 to 40} °C.
Find (a) its resistance and (b) the heat loss.
---
answer R = L / 100 / (k * A) [K/W], round 2 figures
mistake Forgot the area: L / 100 / k
answer Q = (Ti - To) / R [W]
mistake Added the temperatures: (Ti + To) / R
versions 1
```

The key has this entry:

```
Version 1: L=35, A=4, k=0.72, Ti=119, To=28
  (a) R
    0.12 K/W  Right answer
    0.49 K/W  Wrong: Forgot the area
  (b) Q
     749 W  Right answer
     758 W  Also right, from rounded answers
    1210 W  Wrong: Added the temperatures
     187 W  Wrong, carried from (a): Forgot the area
```

The right answer to (b) uses R unrounded. A student who goes on from the rounded 0.12 gets 758 W, so the key lists that as also right. A student who forgets the area in (a) gets (b) wrong too, so each mistake is carried into the parts that use its answer.

A version is kept only if every wrong result is beyond the gap from both right results. That includes each mistake when it's made from rounded answers, though the key doesn't list those. Limits have to hold with all the right answers unrounded, and with all of them as the key prints them.

## Printed steps
To print a step in the question, put its name in braces. It has the exercise's rounding, unless its line ends with its own. You can't print an answer, or a step that depends on one.

```
A pipe of radius {r = 20 to 30} mm has {t = 10 to 20} mm of insulation, so it's {D} mm across.
The air is at {Ta = 22} °C ({F} °F), the surface is at {Ts = 40 to 60} °C and h is {h = 8} W/(m²·K).
What heat does each metre lose?
---
let F = Ta * 9 / 5 + 32, round 0 places
let D = 2 * (r + t)
answer q = h * pi * D / 1000 * (Ts - Ta) [W/m]
mistake Used the bare pipe: h * pi * 2 * r / 1000 * (Ts - Ta)
versions 1
```

The page says that the pipe is 96.0 mm across, and that the air is at 72 °F. The key lists the steps after the values:

```
Version 1: r=29, t=19, Ta=22, Ts=45, h=8, F=72, D=96.0
  55.5 W/m  Right answer
  33.5 W/m  Wrong: Used the bare pipe
```

Formulas and limits get a printed step as students see it, so F is 72 and not 71.6. Some students will work the step out for themselves, so each part that depends on one is worked again with nothing rounded. Unless that result is within the gap of the right answer, and beyond the gap from each wrong result in the key, the version is rejected and the screen asks you to print more digits.

## Saving
The exercise is plain text, and is saved as you type. If it can't be saved, the screen says "Not saved" and why, and you can still edit and export.

- A file that nobody has permission to write is never changed, even for root. Your text is saved once you make the file writable.
- A file that another program has changed gets a warning, and the next Ctrl-S overwrites it. A file that was deleted is written again. The editor notices either at your next edit, at Ctrl-S and when it ends.
- If the editor ends with edits that it can't save, it puts the text aside in a new file, such as `flux.unsaved-1.txt`. That happens whether you quit, close the terminal or send SIGTERM. Quitting also prints the text, and exits with 1. The screen names that file when you next open the exercise.
- If you only looked, ending writes nothing.

## Limits
**Ranges and formulas**
- An exercise can have up to 26 parts. A range's values can have up to 18 digits, and a gap about 600.
- A range drops leading zeros, so `{m = 00 to 09}` prints 3 and not 03.
- Formulas get just a range's value. With `{c} × 10^-8`, `{n} million`, `{p}%`, `2 {n}/8` or `{d} and a half`, write the rest in the formula, as in `p / 100`.
- A minus sign that's set off from a range, as in `-${a}` or `− {b}`, isn't noticed.
- Ctrl-R doesn't change your formulas, and an old number that's left beside the range's name isn't noticed.
- A version is rejected if a root, a logarithm or the like can't be calculated to as many digits as the key prints.
- With up to 100,000 combinations of values, all are tried before a shortage is reported. With more, 100,000 are drawn at random, so some good versions may be missed.

**The key**
- It doesn't cover a student who makes two mistakes, rounds only some answers or redoes only some printed steps. Nor does it cover one who redoes the steps, and also rounds an answer or makes a mistake.
- Limits don't apply to an also-right result, so it may be far from the right answer. A small difference of two rounded answers can even be 0, or have the other sign.
- A mistake that cancels out in a later part rejects every version. With `answer D = Q * R`, a wrong R still gives the right D, so write `answer D = Ti - To`.
- A printed step may still equal an answer, as in `answer a = D`.
- Two different sets can share a code by chance, about once in a billion pairs.

**Exporting**
- An export's message goes at the next key, or when a waiting export ends.
- An export can't be called off, except by closing the terminal or by a signal.
- Ctrl-X exports the editor's text, even if another program has changed the file.
- Keys wait while an export's files are worked out and written, and one that hasn't reached the screen can't be saved.

**Files**
- Exports and text that's put aside don't take a private exercise's permissions, and saving parts a file from its hard links.
- If the exercise's folder is gone, it isn't made again. Ctrl-S says "Not saved", and quitting prints the text.
- Unsaved text is lost if you close the terminal when it can't be put aside either, as on a full disk, or in a folder that's gone or that you may not change.
- It's also lost in a power cut, a crash or a `kill -9`, or if the program is still busy 5 seconds after the terminal closes or SIGTERM arrives. A stalled disk can cause that, and so can an exercise so large that one version takes that long.
- package.stet lets the program change any file that you may, since it has no way to name the exercise's folder, where text is put aside.

## What's proved, and what's only tested
The proofs start from the exercise as the program read it, and end at the text that's handed over to be written. They cover the calls that finish, so they don't rule out a crash. The numbers here are those of the rules in NOTES.md, and each of these is proved:

1. Each value is one of its range's, and is printed where its braces stood. A printed step is its formula's result, rounded. The formulas get just the printed numbers, and the key prints fractions correctly rounded.
2. A version is kept only if it meets every limit, with its answers unrounded and as the key prints them.
3. A version is kept only if every mistake, own or carried, from rounded answers or not, is beyond the gap from both right results. That holds whether either result is rounded or not.
4. No two versions share all their values.
5. A short set's key says how many versions are missing. It says that every combination was tried only if no good version was missed. A sample is rejected only if it's a repeat, breaks rule 2, 3 or 13, has a step that would be misread, or has no result.
6. Each version has one page and one entry in the key, under the same number. The entry has its values, its right results, and each wrong result beside its mistake.
7. Ctrl-S, and each automatic save of a change, writes the text, finds it in the file or records a problem. A save skips the check for another program's change only after one was found. At the end, edited text is saved or handed over to be put aside. An export never asks to replace a folder, and only saving, putting aside and exporting write files.
8. Every page has its key's code, which is worked out from just those questions and entries.
9. Text is put aside only in a way that refuses a name that's taken. On a disk with neither hard links nor such a rename, a file made in the same instant could still be replaced.
10. Every save first checks that someone may write the file. It doesn't notice a change of permissions after that check.
11. The key has the result of going on from rounded answers, as the right answer or as also right.
12. A page and its entry in the key have the same text for each printed step.
13. A version is kept only if work from redone steps is close to the right answer, and clear of each wrong result in the key.

It's also proved that a question prints no answer, and no step that's worked out from one. Any result of `+ - * /` on two fractions is proved to be exact, unless a number in it reaches about 300 digits. So is a result of `^` that's kept as a fraction.

These jobs are only tested, and a slip in one could break several rules:
- **Reading the exercise** is only tested. That covers its ranges, formulas and settings, which rounding, gap and mistakes each part gets, which names a line uses, and where a number would be misread.
- **Evaluating a formula** is only tested, apart from that exact arithmetic. That covers the functions, floats and their error bounds, and deciding that there's no result. The proofs use the program's own evaluation, so they would share a slip in it.
- **Skipping lines** is only tested. When a part is worked again, only the lines that lead to it are, and no proof says that the others couldn't matter.
- **The screen and the rest of the wording** are only tested. That covers what each key does, the reason given for a rejection, the key's other headings and notes, the order of a part's mistakes, and that different sets get different codes.
- **The disk and the timing** are only tested. That covers when saves happen, comparing the file with the text, that every way of ending saves in time, the names of new files, that an export's versions come from the text at Ctrl-X, and what survives a crash or a failing disk.

Most tests are beside the code in `src/`, and those of saving run on a simulated machine. The scripts in `test/` mark what the built program exports for over a thousand exercises, with Python's own arithmetic, and end it on a real terminal to look for the text. To check everything, run `stet prove --thorough` and then `stet test --thorough --scripts`.
