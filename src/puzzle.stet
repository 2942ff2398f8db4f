// Chooses the differences. Changes are tried one at a time, and one that's hidden, too small or in
// another's way is replaced by the next. If too few fit, it starts again in another order.
import random { Rng }
import ./canvas { Canvas, inside_frame }
import ./dice { shuffled }
import ./part { Part, Verb }
import ./print { Print }
import ./ring { Ring }
import ./shape { Shape, picture_height, picture_width }
import ./sight { Sighting }

// How far a ring may stick out of its picture, into the border.
pub const overhang = 44

// Each try takes the changes in a new random order, drawn after those of the tries before it. So
// allowing more tries can't alter a puzzle that fewer would make.
const tries = 10

pub type Wanted = Int where it >= 1

// `part` is a position in the street, and `change` in that part's changes.
pub data Difference { part: Int, change: Int, verb: Verb, sentence: Text, seen: Sighting }

// The differences are in order from left to right.
pub type Puzzle {
  pub readonly print: Print,
  first: List<Part>,
  second: List<Part>,
  pub readonly differences: List<Difference> = [],
}
  claim every each in @differences { sight.is_fair(each.seen, @print) }
  claim every i in 0..@differences.size {
    every j in 0..@differences.size {
      if i != j {
        ring.never_meet(@differences[i].seen.ring, @differences[j].seen.ring)
      }
    }
  }
  claim every each in @differences { stays_near_picture(each.seen.ring) }
  claim every i in 0..@differences.size {
    every j in 0..i {
      @differences[j].seen.ring.center.x <= @differences[i].seen.ring.center.x
    }
  }
  // Exactly the listed parts differ, each once, and each by the change that its sentence names.
  claim @second.size == @first.size
  claim every each in @differences { is_true_of(each, @first, @second) }
  claim every at in 0..@first.size {
    @differences.any(each => each.part == at) or identical(@second[at], @first[at])
  }
  claim every i in 0..@differences.size {
    every j in 0..i { @differences[i].part != @differences[j].part }
  }

// No part of the ring's line is further outside the picture than the overhang.
pub spec fn stays_near_picture(answer: Ring) -> Bool {
  every x: Int {
    every y: Int {
      if ring.covers(answer, x, y) {
        -overhang <= x <= picture_width + overhang and -overhang <= y <= picture_height + overhang
      }
    }
  }
}

spec fn is_true_of(difference: Difference, first: [Part], second: [Part]) -> Bool {
  was = first.get(difference.part) else return false
  now = second.get(difference.part) else return false
  change = was.changes.get(difference.change) else return false
  now.shapes != was.shapes
    and identical(now.shapes, change.shapes)
    and difference.verb == change.verb
    and difference.sentence == "{was.name} {change.says}."
}

// No try had room for enough differences. This is the most that any of them kept.
pub data NoRoom { found: Int }

// Positions in the street, and in that part's changes.
data Candidate { part: Int, change: Int }

pub fn make(street: [Part], wanted: Wanted, print: Print, edit rng: Rng) -> Puzzle {
  claim if succeeds { result.differences.size == wanted and result.print == print }
  claim if succeeds { result.differs_only_as_keyed() }
  claim if succeeds { identical(result.first, street) }
  claim if succeeds {
    identical(result.first_picture(), street.flat_map(piece => piece.shapes))
  }

  var most = 0
  for _ in 0..tries {
    puzzle = one_try(street, wanted, print, shuffled(edit rng, candidates(street)))
    if puzzle.differences.size == wanted {
      if not puzzle.differs_only_as_keyed() { panic("the pictures don't match their key") }
      return puzzle
    }

    most = max(most, puzzle.differences.size)
  }

  fail NoRoom { found: most }
}

// Changes the street until it has enough differences, or there's nothing left to try. `wanted` only
// says when to stop, so a smaller request makes the same choices as far as it goes.
fn one_try(street: [Part], wanted: Wanted, print: Print, take untried: List<Candidate>) -> Puzzle {
  var puzzle = Puzzle { print, first: street, second: street }
  while puzzle.differences.size < wanted {
    next = untried.find_min_by(each => puzzle.sameness(each)) else break
    puzzle.try_change(untried.remove(next))
  }

  puzzle
}

fn candidates(street: [Part]) -> List<Candidate> {
  var all = List<Candidate>()
  for at, piece in street {
    for change in 0..piece.changes.size { all.push(Candidate { part: at, change }) }
  }

  all
}

// Lower is tried sooner: an umbrella first, and then whatever is least like the changes so far.
fn Puzzle.sameness(self, candidate: Candidate) -> Int {
  piece = @first[candidate.part]
  if @differences.is_empty() {
    return if piece.kind == "umbrella" { 0 } else { 1 }
  }

  verb = piece.changes[candidate.change].verb
  same_kind = @differences.count(each => @first[each.part].kind == piece.kind)
  2 * same_kind + @differences.count(each => each.verb == verb)
}

// Makes the change if it's a good one. It's measured against the second picture as that stands, so
// it allows for whatever the earlier changes have covered or uncovered. It alters nothing outside
// its own ring, so it can't spoil them.
fn Puzzle.try_change(edit self, candidate: Candidate) {
  claim @print == old @print and identical(@first, old @first)
  claim @differences.size <= (old @differences).size + 1

  at = candidate.part
  if @differences.any(each => each.part == at) { return }

  change = @first[at].changes[candidate.change]
  if change.shapes == @first[at].shapes { return }

  seen = sight.measure(@second, at, change.shapes, @print) else return
  if not (seen.is_plain(@print) and fits_on_key(seen.ring)) { return }
  if not @differences.all(each => seen.ring.is_clear_of(each.seen.ring)) { return }

  @second[at].shapes = change.shapes
  sentence = "{@first[at].name} {change.says}."
  position = @differences.find_where(each => each.seen.ring.center.x > seen.ring.center.x)
    else @differences.size
  @differences.insert(position, Difference {
    part: at,
    change: candidate.change,
    verb: change.verb,
    sentence,
    seen,
  })
}

fn fits_on_key(answer: Ring) -> Bool {
  claim if result { stays_near_picture(answer) }

  inset = answer.radius + ring.line_width - overhang
  inset <= answer.center.x <= picture_width - inset
    and inset <= answer.center.y <= picture_height - inset
}

// Paints both pictures whole, and checks that they differ in every ring and nowhere else.
fn Puzzle.differs_only_as_keyed(self) -> Bool {
  var first = Canvas(inside_frame, @print.inks), second = Canvas(inside_frame, @print.inks)
  first.draw(@first_picture())
  second.draw(@second_picture())
  changed = sight.differing(first, second)
  changed.all(pixel => @differences.any(each => each.seen.ring.holds(pixel)))
    and @differences.all(each => {
      changed.count(pixel => each.seen.ring.holds(pixel)) >= each.seen.shown
    })
}

pub fn Puzzle.first_picture(self) -> List<Shape> { @first.flat_map(piece => piece.shapes) }

// What a reader of the key expects to find of a part in the second picture.
spec fn as_keyed(street: [Part], differences: [Difference], at: Int) -> [Shape] {
  piece = street.get(at) else return []
  listed = differences.first_where(each => each.part == at) else return piece.shapes
  change = piece.changes.get(listed.change) else return []
  change.shapes
}

pub fn Puzzle.second_picture(self) -> List<Shape> {
  claim identical(
    result,
    range_list(0, @first.size).flat_map(at => as_keyed(@first, @differences, at)),
  )

  @second.flat_map(piece => piece.shapes)
}
