// The steps of one day at which a cell is lit. They're numbered from the first at which the sun is
// up.
import ./sun

const word_bits = 64

// There's a bit for every step of a day, since near the poles the sun may never set.
const word_count = (sun.steps_per_day + word_bits - 1) / word_bits

pub type LitSteps { words: [u64; word_count] }

pub fn LitSteps.dark() -> LitSteps { LitSteps { words: [0; word_count] } }

// Adds the step if `flag` is 1, and does nothing if it's 0. That keeps a branch out of a hot loop.
pub fn LitSteps.add_if(edit self, step: Size, flag: u8) {
  @words[step / word_bits] |= u64(flag) << (step % word_bits)
}

pub fn LitSteps.remove(edit self, step: u8) {
  @words[step / word_bits] &= ~(u64(1) << (step % word_bits))
}

pub fn LitSteps.count(self) -> Int {
  var steps = 0
  for i in 0..word_count { steps += @words[i].count_ones() }
  steps
}

pub fn LitSteps.shared_with(self, other: LitSteps) -> LitSteps {
  var both = self
  for i in 0..word_count { both.words[i] &= other.words[i] }
  both
}
