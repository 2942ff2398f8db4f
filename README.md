# Spot the Changed Umbrella

This program makes a fresh spot-the-difference puzzle for a cafe's children's menu every month. It
draws a rainy street twice, and flips, resizes, removes or reshapes a few things in the second picture.
It measures how much of each change will show in print, and replaces any that's hidden or too small.

## Making a month's puzzle

Build the program, and then give it a folder, the month and your paper:

    stet build -o tmp/umbrella
    tmp/umbrella tmp/menu --month 2027-05 --paper A4

It prints the answers:

    May 2027, 177 mm, color: 7 differences in the second picture
    1. The second house's roof has a flat top. (98% shows, 34 mm across)
    2. The dog is smaller. (100% shows, 16 mm across)
    3. The woman's umbrella leans the other way. (97% shows, 22 mm across)
    4. A puddle is smaller. (93% shows, 23 mm across)
    5. A window of the fourth house is a diamond. (97% shows, 9 mm across)
    6. A flower box on the fifth house is missing. (100% shows, 9 mm across)
    7. A cloud is missing. (100% shows, 22 mm across)
    Paper: 210 x 297 mm, pictures stacked

It also saves four files in `tmp/menu`:

- `page.svg` is for the children. It has both pictures, and a raindrop to fill in for each difference.
- `key.svg` rings, numbers and names the differences. On small paper, a long key goes on to a fifth
  file, `key-continued.svg`.
- `first.svg` and `second.svg` are the two pictures alone, to place in a menu of your own.

The page and the key both carry a label, which here is `May 2027, 177 mm, color`. The label and the
number of differences give you the options that make the same puzzle again.

**A failed save may lose the puzzle that was in the folder,** because the old files are removed
first. To get it back, run the command again with that puzzle's options.

## Printing it

Open `page.svg` and `key.svg` in a browser, and print them on the paper that you named. Set the scale to
100%, not "fit to page", and leave the margins at their default. Don't print the pictures any smaller,
since the changes were judged at that size.

If you left out `--paper`, use paper that's at least 10 mm wider and 10 mm taller than the file. By
default the page fits on A5, and the key needs A4 or letter.

On paper that's too small, the browser shrinks a sheet or splits it without a warning, and another
viewer or a printer may scale it too. **So check your first print by holding a ruler to one of the
page's pictures.** It should be as wide as the label says.

## Options

| Option | What it sets | Default |
|-|-|-|
| `-m`, `--month YYYY-MM` | The month. Each has its own street | this month |
| `-s`, `--seed N` | Another street for the same month | 0 |
| `-n`, `--differences N` | How many differences there are | 7 |
| `-w`, `--width MM` | How wide each picture prints, in millimeters | 120, or the greatest that the paper allows |
| `-b`, `--black-and-white` | Black ink only, which also makes a coloring page | color |
| `-p`, `--paper SIZE` | The paper for the page and the key: `A3`, `A4`, `A5`, `letter`, or a width and height from 1 to 2000 mm, as in `230x196` | sheets sized to the pictures |
| `-l`, `--landscape` | Puts the paper's longer side across. It needs `--paper` | as given |
| `--margin MM` | The paper's blank edge, on all four sides. It needs `--paper` | 10 |
| `-e`, `--example N` | The difference that's already ringed on the page, if there are at least two | none |

An example has the key's ring in both pictures, and its raindrop is filled in. Near a picture's edge, the
ring may get a flat side, to keep it off the margins, the other picture, the question and the raindrops.

If there's no room for that many differences, the program saves nothing, exits with 1 and says how many
it found room for. Unless that's 0, asking for that many works. A wrong option exits with 2 and leaves the
folder alone, and a failure to save or print exits with 3.

## Limits

- There's room for about 20 differences at 120 mm, 12 at 90 mm and 7 at 80 mm. The program makes ten
  tries at most, so it can miss a tight fit.
- The paper has to have room for pictures 80 mm wide, and `--width` can't be more than it allows.
- A sentence is true, but not all that it says has to show. An arch may be behind an umbrella, and a
  resized bag may be mostly hidden in one picture.
- The toddler may be drawn taller than the boy. If a sentence could mean more than one thing, the key's
  ring settles which.
- A very small puzzle may have no changed umbrella, and there's no warning.

## What's proved, and what's only tested

The proofs are about a puzzle's shapes and the places that are worked out for them. **It's proved that:**

- A puzzle lists exactly as many differences as you asked for, and its second picture is the first with
  those changes and no others.
- No two rings overlap, and every difference was measured as being in one place, at least half showing,
  and at least 4 mm across. Both are checked before a change is kept.
- For black and white, every paint becomes pure black or pure white.
- With `--paper`, no greater width would fit than the one that's called the greatest, and the places for
  the page's pictures have the right size and are inside the margins. The key has a place for each
  number once.
- An example's number is accepted only if the puzzle will have it, and the ring that's chosen for it
  belongs to that difference.

**Every run also checks,** before it saves anything, that the two pictures' shapes differ inside every
ring and nowhere else. It stops with an error if they don't.

**These are only tested:**

- A puzzle is found at the usual sizes, its key fits on two sheets, and the same options keep making it.
- The measuring is right, and the key's sentences are true of the drawing.
- The options are read correctly, and the files and the printed answers show the puzzle that was made.
- What's drawn keeps to its place, in the right inks, clear of the margins and of the words.
- A crash or a failing disk never leaves one puzzle's key beside another's pictures.
- Each sheet prints at full size. Only Chromium has been tried, printing to PDF.

To check all this, run `stet prove --thorough` and then `stet test --thorough --scripts`. The scripts
that need Chromium are skipped without it. [NOTES.md](NOTES.md) has the finer rules.
