// Helpers for any test, whether or not it runs the server.
import random
import ./state { Signature }

pub fn signature() -> Signature { Signature { by: "ann", at: Moment.epoch() } }

pub fn pick<T: Owned + Copy>(edit rng: random.Rng, choices: [T]) -> T {
  choices[rng.below(choices.size)]
}
