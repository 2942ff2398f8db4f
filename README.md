# Spot the Changed Umbrella

Makes a spot-the-difference puzzle for a children's menu. It builds a rainy street from a month and
a seed, and then flips, resizes, removes or reshapes some parts in a second copy. Each change is
measured as it will print, behind whatever stands in front of it, and one that's hidden or too
small is replaced.

## Running it

    stet build -o tmp/umbrella

    tmp/umbrella tmp/menu
    tmp/umbrella tmp/may --month 2027-05 --differences 10
    tmp/umbrella tmp/small --black-and-white --width 90 --seed 2
    tmp/umbrella tmp/placemat --paper A3 --landscape
    tmp/umbrella tmp/easy --example 3

| Option | What it sets | Default |
|-|-|-|
| `-m`, `--month YYYY-MM` | The month. Each has its own street | this month |
| `-s`, `--seed N` | Another street for the same month | 0 |
| `-n`, `--differences N` | How many differences there are | 7 |
| `-w`, `--width MM` | How wide each picture prints, in millimeters | 120, or the greatest that the paper allows |
| `-b`, `--black-and-white` | Black ink only, which also makes a coloring page | color |
| `-p`, `--paper SIZE` | The paper for the page and the key: `A3`, `A4`, `A5`, `letter`, or a width and height from 1 to 2000 mm, as in `230x196` | sheets sized to the pictures |
| `-l`, `--landscape` | Puts the paper's longer side across | as given |
| `--margin MM` | The paper's blank border, on all four sides | 10 |
| `-e`, `--example N` | The difference that's already ringed on the page | none |

It prints the answers, with how much of each change shows, and saves four files in the folder:

- `first.svg` and `second.svg` are the two pictures, to place in a menu of your own.
- `page.svg` has both under a title, and fits on A5 at the default width.
- `key.svg` rings, numbers and names the differences.

A label such as `September 2027, seed 12, 90 mm, black and white` stands at the foot of the page, in
the key's heading, in the two pictures' titles and on the first printed line. It gives the month,
the seed unless it's 0, the width that was asked for and the inks. Those and the number of
differences, which the page also states, are the options that make its key again.

Print them at 100% or larger, since the changes were judged at that size. There's room for about 20
differences at 120 mm, 12 at 90 mm and 7 at 80 mm.

It makes up to ten tries on the same street, each taking the changes in another order, and keeps the
first that fits. It looks no further, so it can still miss a tight fit. If no try fits, it saves
nothing, exits with 1 and says the most that any try found room for. Unless that's 0, asking for
that many makes a puzzle. A wrong option exits with 2, and a failure to save or print with 3.

**A failed save may lose the puzzle that was in the folder,** because the old files are removed
first. To get it back, run the command again with that puzzle's options.

### Printing

Open `page.svg` and `key.svg` in a browser, and print them at a scale of 100%, with the margins left
at their default. Each file tells the browser what margins to use.

- With `--paper`, print on that paper. Each comes out at full size on one sheet, with only the margins
  that you asked for.
- Without it, use paper that's at least 10 mm wider and 10 mm taller than the file. Each then comes out
  at full size on one sheet, 5 mm or more from the edges. By default the page is 130 by 199 mm, which
  fits on A5, and the key is 130 by 239 mm, which needs A4 or letter.

On smaller paper, the browser shrinks a sheet or splits it, without a warning. Only Chromium has been
tried, printing to PDF, and another viewer or a printer may scale a sheet. **So check your first print
by holding a ruler to one of the page's pictures.** It should be as wide as the label says.

### Giving an example

With `--example 3`, both of the page's pictures have the key's ring around difference 3, without its
number. The first raindrop is filled in, the question ends with "One is ringed for you!", and a line
after the printed answers says so. The puzzle and the other files are the same as without it.

The page has less room around its pictures than the key has. So a ring near a picture's edge gets a
flat side, where it would otherwise reach the margins, the other picture, the question or the raindrops.
It's still closed, and has the same shape in both pictures.

It exits with 2, and leaves the folder alone, unless the number is from 1 to the number of differences
and there are at least two. That's checked before it looks for a puzzle.

### Fitting your paper

With `--paper`, the page and the key are exactly that size, so print them at 100%, and not with "fit
to page". The page allows 20 mm above the pictures, 15 mm below and 5 mm between them. They're stacked
or side by side, whichever lets them be wider, and a last printed line says which. The puzzle is the
one that `--width` alone makes at that width.

| Paper | Greatest width | In landscape |
|-|-|-|
| A3 | 270 mm, stacked | 197 mm, side by side |
| A4 | 177 mm, stacked | 136 mm, side by side |
| A5 | 112 mm, stacked | 92 mm, side by side |
| letter | 164 mm, stacked | 127 mm, side by side |

The key's pictures are as wide as leaves room for its sentences, and at least 70 mm. Sentences that
still don't fit go on to a fifth file, `key-continued.svg`, and the key says so. Any save that doesn't
need that file removes an old one.

It exits with 2, and leaves the folder alone, for the first of these: a malformed size or margin,
`--landscape` or `--margin` without `--paper`, paper that's too small for 80 mm pictures, and a
`--width` over the greatest.

## Limits

- A sentence is true, but not all that it says has to show. An arch may be behind an umbrella, and a
  resized bag may be mostly hidden in one picture.
- The toddler may be drawn taller than the boy.
- A very small puzzle may have no changed umbrella, and there's no warning.

If a sentence could mean more than one thing in the street, the key's ring settles which.

## What's proved, and what's tested

The proofs are about the puzzle's shapes, rings and sentences, and the places that are worked out for
them on paper. Reading the options and passing them on, drawing the SVG files and printing the answers
are only tested. It isn't proved that a puzzle will be found, or that its key will fit on two sheets.

**Proved,** of every puzzle that's made:
- It lists exactly as many differences as were asked for, from left to right by their rings' centers.
- The first picture is the street. The second is that street with the listed changes and no others.
  Each change alters its part's shapes, and no part is listed twice.
- Each sentence is made of the changed part's name and the words for that change. That those names
  and words are true of the drawing is only tested.
- For black and white, every paint becomes pure black or pure white. That the measuring and the SVG
  files both use those paints is only tested.

**Proved too,** because each change is checked before it's kept:
- No two rings share a point, even counting the width of their lines.
- A ring sticks out of its picture only a little. On a key made without `--paper`, it can't meet a
  ring on the other picture, run off the side of the sheet, or reach the space that's kept for the
  heading and the sentences. With `--paper`, that's only tested.
- Each difference was measured as being in one place, with at least half of it showing. What shows
  was at least 4 mm across and 6 mm² in area (3 mm² in black and white). The measuring is only tested.

**Proved,** of the layout with `--paper`:
- The greatest width fits, no greater one does in either arrangement, and a tie goes to stacked.
  Paper is called too small if 80 mm pictures fit in neither, and only then.
- The page's two pictures have the width that's asked for, are 3 wide to 2 high, and are 5 mm apart,
  with the first on top or on the left. They, and the spaces above and below them, are centered
  inside the margins. That the words and raindrops keep to those spaces is only tested.
- On the key, each picture and each sentence has a place of its own, and no two places overlap. A
  picture's place has room for one 70 mm wide, with a border. That these places are under the heading
  and inside the margins, and that the pictures, rings and words keep to them, is only tested.
- The key's sheets together have a place for each number once, in order. That the right sentence is
  written there is only tested.

**Proved,** of an example:
- Its number is accepted if it's from 1 to the number of differences and there are at least two, and
  only then. That's checked before a puzzle is looked for or saved.
- The ring that's chosen belongs to the difference with that number, and meets no other's ring.
- The room that's worked out for the ring holds its whole picture, and none of the other one. It
  stays within the space that the page sets aside for both. That this space is inside the margins and
  clear of the words and raindrops, and that the ring keeps to its room, is only tested.

**Checked on every run,** before anything is saved: the program paints both pictures for itself, and
stops with an error unless they differ inside every ring and nowhere else. It's proved that no puzzle
skips this check. It looks at the shapes, and not at the SVG files.

**Only tested:**
- A puzzle is found at the usual sizes. A refusal comes only after ten tries, its number is the best
  of them, and asking for that many works.
- An umbrella is tried first on every try.
- A sample of puzzles that may be in print keep their pictures, rings and sentences.
- Every phrase that the key can use is true of the drawing, and names the right house or person.
  `src/wording.tests` says what each phrase means, so a new one has to be added there.
- The files have the two pictures in the right order. The key's rings lie over the changes in both,
  with the same numbers as their sentences, and the printed percentages and sizes are right.
- Each number on the key touches its own ring, and no other ring or number.
- The key's words are clear of every ring and number, with or without `--paper`.
- Only the grandparents' hair prints white, so the names fit a black-and-white page too.
- A month repeats and the next one differs.
- The month, the seed, the width and the inks can be read back from every label.
- A crash, a failing disk or a second run never leaves one puzzle's key beside another's pictures.
  That includes the key's extra sheet.
- With `--paper`, nothing on a sheet reaches into the margins, type is at least 2.5 mm apart from the
  numbers on the pictures, and words run into nothing. The page's pictures measure the width on its
  label, and the puzzle is the one that this width makes without `--paper`.
- An example's ring is drawn where the key has that number, in both pictures, and is the key's apart
  from any flat side. It changes no other file, and leaves the page's size, label and pictures alone.
- With the default margin, one sheet of A3, A4 or letter holds a street's 60 longest sentences, and
  A5 its 7 longest. The fullest puzzle that's been seen has 34. On the smallest papers, two sheets
  hold more than any puzzle that's been seen there. If they ever didn't, the run would stop with an
  error before saving anything.

`test/pixels.py` has Chromium draw the two pictures and the key, and checks the count, the rings,
the sizes and the inks against its pixels. `test/without_paper.py` checks that long labels lie whole,
in several fonts. It and `test/with_paper.py` have it measure every mark on the page and the key for seven papers,
in those fonts, the outermost examples on those papers and without one, and the words and rings of a few
keys without one. `test/printing.py` has it print the page and the key to PDF, with and without
`--paper`. It checks that each takes one sheet, and their size and margins to within 0.5 mm. All four
are skipped where there's no Chromium.
