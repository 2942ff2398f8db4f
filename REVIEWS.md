# Reviews

## 2027-01-07, at 37b8719
**No bug was found.**

### What was tried
- 700 random sets of options, with any seed, both inks, named and odd papers down to the smallest,
  and up to as many differences as fit. None panicked, and asking for a refusal's number always
  worked. Each paper gave the pictures of its width alone. Each example had the key's ring, and
  changed no other file.
- Chromium drew the 678 puzzles that those made, with 8,036 differences. Nothing differed outside a
  ring, and no difference was too small. The smallest, the most hidden and the most scattered were
  looked at by eye, and their sentences were true.
- Chromium measured the sheets of 157 of those on paper, in five font settings. Nothing reached into
  a margin, and no words ran into anything.
- Every month from 2027 to 2036, in both inks, at the usual size and on A4. None was refused.
- Malformed and extreme values for the options. Refusals at 3 to 30 mm took about 2 s at most.
- Odd folder names, a folder or a file that's a link, a full folder named `page.svg`, a full disk
  for the printed answers, and four runs into one folder at once.

Nothing was printed on real paper.

### For the owner to decide
None of these breaks a written rule.

1. **Should a resized thing have to be recognizable in both pictures?** Only the change is measured,
   so the thing itself can be mostly hidden. `-m 2030-04 -s 495 -b -w 170 -n 31` says "11. The
   woman's bag is bigger", but in the first picture only a scrap of the bag shows under an umbrella.
   A child could fairly say that a bag has appeared. `-m 2029-12 -s 684 -w 285 -n 30` has the reverse
   at number 25. These were the only two among 2,090 changes to small things, and both puzzles are
   packed full.
2. **Should a puzzle with no changed umbrella be made without a warning?**
   `-m 2030-09 -w 55 -b -n 1` is titled "Spot the Changed Umbrella", and its only answer is "The dog
   is missing". NOTES.md allows that. It was only seen at 57 mm and under, with one difference.
3. **The example's flat ring,** which is the open question in NOTES.md. For one of the flattest, see
   `-m 2030-02 -s 378 -b -p 251x135 --margin 3 -e 1`. It's still closed around the cat, but it's
   shaped like a D, and in black and white its flat side looks like part of the frame.

## 2027-01-07, second review, at f6a7091
**Three bugs were found.** The first can make a printed puzzle unfair, and the other two are small.

### Bugs
1. **Printed from Chromium at 100%, a page that was fitted to paper comes out too small.**
   - Input: `menu -m 2027-03 -p A5`. Open `page.svg` in Chromium, and print it on A5 at a scale of
     100%, leaving the margins at the browser's default.
   - Right answer: pictures 112 mm wide, as the label says (rule 11 in NOTES.md), with every
     difference at least 4 mm across (rule 3). README.md asks only for printing at 100%, and
     `--paper` was added so that printing wouldn't shrink the differences.
   - What happened: the pictures were 97 mm wide, with no warning. Number 7, the missing attic
     window, is then 3.7 mm across. A4 gave 161 mm for 177, and letter 149 for 164. In landscape, A3,
     A4 and A5 shrank too, and each took a second sheet. With the browser's margins set to none,
     every size was right, on one sheet.
   - This was measured in PDFs from headless Chromium 156, and not through its print dialog. The
     paper and the scale were set by DevTools' `Page.printToPDF`. For letter, plain
     `chromium --headless --print-to-pdf` shows it too.
2. **A folder whose name ends in `/.` is refused.**
   - Input: `menu/. -m 2027-03`, whether or not `menu` exists. `./.` and `"$PWD/."` do the same.
   - Right answer: the puzzle is saved in `menu`, as it is for `menu/` and `menu/./`. They're all the
     same folder, and `.` alone works too.
   - What happened: it exited with 3 and saved nothing, though it did create a missing folder. An old
     puzzle there was kept. The message doesn't name the folder: `umbrella: "(an invalid path, such
     as one with a name that's empty, . or .., or contains a slash)": the path or the operation is
     invalid`.
3. **Without `--paper`, a ring can run into the key's heading.**
   - Input: `menu -m 2029-02 -s 13 -w 112 -n 12`, or at the usual size, `menu -m 2027-02 -s 41`.
   - Right answer: the ring is clear of the heading. NOTES.md says "Words never run into each other,
     a picture or a ring". The ticket for `--paper` asked that only of its own sheets, so if NOTES.md
     means no more, it's that line that's wrong.
   - What happened: in `key.svg`, a ring in the sky covers the tip of the y in "February", by about
     0.1 mm. The heading can still be read. It was on 2 keys of 3,500, in Liberation Sans, which
     stands in for Arial.

### What was tried
These are places where the first review didn't look.
- Printing to PDF on each named paper, and measuring the pictures there.
- Rule 9, against the programs that were built from earlier commits. For 500 random sets of options,
  all that's saved and printed was the same as before `--paper` and before `--example`, and so were
  500 more on paper. The 413 that made a puzzle before the ten tries kept it, apart from the label.
- 3,500 puzzles without `--paper`. No two months or seeds shared a street, each puzzle changed an
  umbrella, and no number on a key had to move in over its difference.
- How much shows, which Chromium measured with and without what stands in front, for 881 of their
  most hidden differences. Two came to under half, at 45% and 48%, counting the nudged edges that
  NOTES.md leaves out.
- 240 of the fullest puzzles on the smallest and narrowest papers, with the longest seeds and an
  example. None panicked, and 178 continued their keys.
- README.md's 20 differences at 120 mm, 12 at 90 and 7 at 80, on 200 streets each. All fitted.
- 600 real runs that were sent a signal at a random moment, over a puzzle with a continued key, and
  one that met a limit on file size. No folder mixed two puzzles or held a part of a sheet, and after
  a signal the next run cleared up.
- Options before the folder, joined or given twice, and folders named through `..`, `.` and links.

Nothing was printed on real paper, and no viewer but Chromium was tried.

### For the owner to decide
The first review's three questions are still open. Neither of these breaks a written rule.

1. **Should the boy and the toddler look different?** Only height tells them apart, and people at the
   back are drawn smaller. So in 31 of the 120 months from 2027, the toddler is the taller one on the
   page. `-m 2027-10` says "4. The boy's hat is missing", where both wear top hats and the boy is the
   smaller child. The key's ring settles it, but the printed answers alone don't.
2. **Should all that a sentence says have to show?** `-m 2029-09 -s 46 -w 150 -n 16` says "3. The
   second house's door is arched, with no window", but an umbrella hides nearly all of the arch. A
   child can only see that the window has gone. This is the difference that measured 45% above.
