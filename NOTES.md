# Notes

## Open questions about the spec
None.

## Rules that must always hold
1. If the page says seven differences, there are seven: each is in one place, inside its own ring,
   and the pictures are the same everywhere else.
2. No two rings on the key overlap.
3. A child can see every difference on the printed page. At least half of it shows past whatever
   stands in front, and what shows is at least 4 mm across and covers at least 6 mm² (3 mm² in
   black and white, where it's mostly lines).
4. On a black-and-white page, no difference depends on color, and nor does its name. Such a page is
   black ink on white paper, with no gray.
5. The key's sheets together name every difference once, say truly what changed, and belong to the
   pictures that are saved beside them.
6. Each month gets a fresh puzzle, and the same options always make the same one. A printed page
   gives all the options that make its key again, so two keys with one heading have the same answers.
7. Options that have made a puzzle keep its pictures, rings and sentences, since it may be in print.
8. Printed from Chromium at 100% on the paper that was named, each sheet takes one piece of paper and
   gains no margins. Nothing on it is cut off or reaches into the margins, rings and numbers included.
   The page's pictures are drawn at exactly the width on its label, and print within 0.5 mm of it.
   They're the puzzle that this width makes without `--paper`.
9. In both pictures, an example's ring is around the difference that has that number on the key, and
   around no other. An example never changes the puzzle, so a key that was printed without it still
   fits the page.
10. Words are clear of the rings and their numbers on every key. On named paper, they also never run
    into each other or a picture.

## Other rules
### Choosing the differences
- The street depends only on the month and the seed. The differences also depend on the width and
  the inks, so a color page and a black-and-white one each need their own key.
- "This month" is by UTC.
- Each try takes the same street's changes in another order, and the first that fits is kept. A
  refusal gives the most that any try found, and comes within a few seconds.
- On every try, umbrellas come first, so one changes unless none can be seen at that size. After that,
  the next change is the least like those already made. No part changes twice.
- An edge that moves by 0.4 mm or less, or a slight change of shade, doesn't count toward what shows.
- A change that something cuts into separate patches is replaced, since it could be counted twice.
  A gap of about a hundredth of the picture's width, such as a lamppost's, doesn't cut it.
- What lies beyond the frame isn't part of a change, so it doesn't count as hidden.
- A picture wider than 150 mm is judged as if it were 150 mm, since it's seen from further away.
- Only the grandma and the grandpa have white hair. Ginger hair prints black in black and white.

### The sheets
- Differences are numbered from left to right, and their names describe the second picture.
- A number on the key sits outside its ring. Where it would touch another ring or number there, it
  moves in across its own ring's line.
- A label gives the month, the seed unless it's 0, the width and the inks. It's also in the two
  pictures' titles.
- Without `--paper`, a sheet prints at least 5 mm from the paper's edges. A long label is set in smaller
  type, so that it lies whole on its sheet, on one line.
- With an example, the question ends with "One is ringed for you!", and a printed line between the
  answers and the paper gives its number. Only the page's file changes.
- An example's ring has no number. It's closed, and has the same shape in both pictures. Where a
  picture touches the margin, the ring lies over its frame and a sliver of the street.

### Named paper
- A paper's width and height are used as given, unless `--landscape` turns it. The `x` between them
  may be a capital.
- The page allows 20 mm above its pictures, 15 mm below and always 5 mm between them. They're stacked or
  side by side, whichever lets them be wider, and a tie goes to stacked.
- Spare height goes to a larger title, question, raindrops and label, as far as suits the pictures'
  width, and the rest is shared above and below.
- Long lines wrap, and type is at least 2.5 mm, except for the numbers on the pictures.
- The key's pictures are the widest that leave room for the sentences in 2.5 mm type, whatever
  `--width` is, and at least 70 mm. The type then grows into any room that's left, up to 3.5 mm.
- The key's sentences go under its pictures or to their right, in columns at least 45 mm wide. A key
  is only continued if they don't fit with 70 mm pictures, and its first sheet then says so. If two
  sheets weren't enough, the run would stop with an error before saving anything.

### Refusing and saving
- Of several faults, the first of these is reported: a malformed value, `--landscape` or `--margin`
  without `--paper`, paper that's too small, a `--width` over the greatest, an `--example` that the
  puzzle won't have, and a lack of room.
- A run replaces the puzzle's files in its folder without asking, and touches no others. It resets
  their permissions, and replaces an empty folder that has one of their names. A save that doesn't
  need `key-continued.svg` removes an old one.
