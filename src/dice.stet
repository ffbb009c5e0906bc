// The chance in a game. A generator's numbers can be predicted from earlier ones, so what everyone
// sees is never drawn from the same one as a secret, and the server uses new dice for every deal.
import random { Rng }

// `secret` is for the stopping beat and the clues, and `open` is for everything else.
pub data Dice { open: Rng, secret: Rng }

// Dice whose rolls repeat, for a test.
pub fn Dice.seeded(seed: Int) -> Dice {
  Dice { open: random.stream(seed, 0), secret: random.stream(seed, 1) }
}
