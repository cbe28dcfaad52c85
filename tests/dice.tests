// The choices that the generators of random programs make.
import random

pub type Dice { rng: random.Rng, serial: Int = 0 }

pub fn Dice.new(seed: u64) -> Dice { Dice { rng: random.new(seed) } }

pub fn Dice.below(edit self, limit: Int) -> Int { @rng.below(limit) }
pub fn Dice.one_in(edit self, count: Int) -> Bool { @below(count) == 0 }
pub fn Dice.pick<T: Copy + Owned>(edit self, choices: [T]) -> T { choices[@below(choices.size)] }
pub fn Dice.shuffle<T>(edit self, edit items: [T]) { @rng.shuffle(edit items) }

// Each number is different, so a value in the wrong place shows.
pub fn Dice.fresh(edit self) -> Int {
  @serial += 1
  @serial
}
