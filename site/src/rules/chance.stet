// Random choices. A seed deals the same case only while these use the generator in the same way.
import random { Rng }

pub fn pick<T: Copy>(edit rng: Rng, choices: [T]) -> T {
  require not choices.is_empty()

  choices[rng.below(choices.size)]
}

// The multiples of `step` from `least` to `most`.
pub data Spread { least: Size, most: Size, step: Size }
  where step > 0 and least <= most and least % step == 0 and most % step == 0

pub fn pick_within(edit rng: Rng, spread: Spread) -> Int {
  spread.step * rng.between(spread.least / spread.step, spread.most / spread.step)
}
