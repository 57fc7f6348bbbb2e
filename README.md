# Word Problem Variants
A full-screen editor that turns the numbers in a question into ranges, and samples versions as you type. It rejects those that break your limits, or in which a common mistake would give the right answer, and shows you why. Then it exports a question for each student, with a key that names each wrong result.

    stet build
    tmp/main examples/wall.txt

Name a file that doesn't exist to start a new exercise. It's plain text, and is saved as you type.

| Key | What it does |
|-|-|
| Ctrl-R | Turns the number at the cursor, or the next one, into a range |
| Tab | Moves between the text, the list of samples and their details |
| Ctrl-X | Exports |
| Ctrl-Z, Alt-Z | Undo and redo |
| F1, Ctrl-Q | Help and quit |

## Writing an exercise
    A wall is {L = 10 to 40 step 5} cm thick and conducts {k = 0.50 to 0.90} W/(m·K). Its faces
    are at {Ti = 60 to 180} °C and {To = 0 to 40} °C. What is the heat flux?
    ---
    let d = L / 100
    answer q = k * (Ti - To) / d [W/m²]
    limit 100 <= q < 800
    mistake Left the thickness in cm: k * (Ti - To) / L
    mistake Added the temperatures: k * (Ti + To) / d
    versions 30

A range with no `step` steps by its last decimal place. `{g = 9.81}` is a fixed value, `{L}` repeats one, and `{{` and `}}` print braces.

Formulas have `+ - * / ^`, `pi`, and the functions that F1 lists. They can use any name from the lines above them. Limits compare with `< <= > >= = !=`. A line that starts with `#` is a note. These settings are optional:

| Default | Meaning |
|-|-|
| `versions 20` | How many versions to make |
| `round 3 figures` | How the key rounds results. `round 2 places` works too |
| `gap 5%` | A mistake's result has to be further than this from the answer. `gap 0.5` is in the answer's unit |
| `seed 1` | The same text always gives the same versions, so change this for others |

## Exporting
Each export is a new folder, such as `exports/wall-1`, so an earlier key is never replaced. `--out FOLDER` puts it somewhere other than `exports`. It holds `questions/01.txt` and so on, a copy of the exercise, and `key.txt`, which has an entry like this for each version:

    Version 01: L=35, A=4.0, k=0.72, Ti=70, To=12
       477 W  Right answer
      4.77 W  Wrong: Left the thickness in cm
       675 W  Wrong: Added the temperatures
      2720 W  Wrong: Added 273 to the difference
       119 W  Wrong: Gave the flux

If there are too few good versions, the screen and the top of the key say how many are missing. With up to 100,000 combinations of values, all are tried before that's reported. With more, 100,000 are drawn at random, and the report says that others may exist.

## What's proved, and what's tested
**Checked on every version, with a proof that none is kept without passing:**
- Its answer and wrong results are what the formulas give for the values that are stored with it, which are the texts to be printed.
- It meets every limit, using the unrounded answer.
- Each mistake's result passed the test of the gap, and isn't printed the same as the answer.
- No other version has all the same values.

**Also proved:** a range's values lie between its ends and on its steps, every sample is either kept or counted as rejected, and a search is called complete just when it has as many versions as you asked for.

**Only tested:** reading the exercise, evaluating formulas, comparing, rounding and printing numbers, the test of the gap itself, limits on the rounded answer, that no good version is overlooked, the wording of a shortage, the exported files, saving and the screen. One test exports every good version of a wall with 96,075 combinations, and marks each printed question against the key with independent arithmetic.
