# Reviews

## 2027-01-07, at 37b8719
**No bug was found.**

### What was tried
- 700 random sets of options, with any seed, both inks, named and odd papers down to the smallest,
  and up to as many differences as fit. None panicked, and asking for a refusal's number always
  worked. Each paper gave the pictures of its width alone. Each example had the key's ring, and
  changed no other file.
- Chromium drew the 678 puzzles that those made, with 8,036 differences. Nothing differed outside a
  ring, and no difference was too small. The smallest, the most hidden and the most scattered were
  looked at by eye, and their sentences were true.
- Chromium measured the sheets of 157 of those on paper, in five font settings. Nothing reached into
  a margin, and no words ran into anything.
- Every month from 2027 to 2036, in both inks, at the usual size and on A4. None was refused.
- Malformed and extreme values for the options. Refusals at 3 to 30 mm took about 2 s at most.
- Odd folder names, a folder or a file that's a link, a full folder named `page.svg`, a full disk
  for the printed answers, and four runs into one folder at once.

Nothing was printed on real paper.

### For the owner to decide
None of these breaks a written rule.

1. **Should a resized thing have to be recognizable in both pictures?** Only the change is measured,
   so the thing itself can be mostly hidden. `-m 2030-04 -s 495 -b -w 170 -n 31` says "11. The
   woman's bag is bigger", but in the first picture only a scrap of the bag shows under an umbrella.
   A child could fairly say that a bag has appeared. `-m 2029-12 -s 684 -w 285 -n 30` has the reverse
   at number 25. These were the only two among 2,090 changes to small things, and both puzzles are
   packed full.
2. **Should a puzzle with no changed umbrella be made without a warning?**
   `-m 2030-09 -w 55 -b -n 1` is titled "Spot the Changed Umbrella", and its only answer is "The dog
   is missing". NOTES.md allows that. It was only seen at 57 mm and under, with one difference.
3. **The example's flat ring,** which is the open question in NOTES.md. For one of the flattest, see
   `-m 2030-02 -s 378 -b -p 251x135 --margin 3 -e 1`. It's still closed around the cat, but it's
   shaped like a D, and in black and white its flat side looks like part of the frame.
