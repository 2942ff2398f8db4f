// Seeded choices, in the forms that drawing needs.
import random { Rng }

pub fn pick<T: Copy>(edit rng: Rng, choices: [T]) -> T {
  rng.choice(choices) else panic("there is always something to choose from")
}

// A whole number of picture units, from `low` to `high` inclusive.
pub fn units(edit rng: Rng, low: Int, high: Int) -> F64 { F64(rng.between(low, high)) }

pub fn shuffled<T: Copy>(edit rng: Rng, items: [T]) -> List<T> {
  var order = copy items
  rng.shuffle(edit order)
  order
}
