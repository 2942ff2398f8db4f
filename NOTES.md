# Notes

## Open questions about the spec
- **How small is too small?** The spec gives no numbers. The ones in rule 3 are a judgment, and
  haven't been tried on children.
- **Is a black-and-white page gray, or only black and white?** It's taken to be black ink on white
  paper, so that any printer or copier keeps every change.

## Rules that must always hold
1. If the page says seven differences, there are seven: each is in one place, inside its own ring,
   and the pictures are the same everywhere else.
2. No two rings on the key overlap.
3. A child can see every difference on the printed page. At least half of it shows past whatever
   stands in front, and what shows is at least 4 mm across and covers at least 6 mm² (3 mm² in
   black and white, where it's mostly lines).
4. On a black-and-white page, no difference depends on color, and nor does its name.
5. The key says truly what changed, and belongs to the pictures that are saved beside it.
6. The same options always make the same puzzle, and each month gets a fresh one.
