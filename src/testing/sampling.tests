// Helpers for tests that compare random draws with a result from a textbook.
import random { Rng }

const draws = 20_000

// Expects `happens` to be true with this chance, to within four standard errors.
pub fn expect_chance(chance: F64, happens: fn(edit Rng) -> Bool) {
  var rng = random.new(1), count = 0
  for _ in 0..draws { count += Int(happens(edit rng)) }

  share = F64(count) / F64(draws)
  expect share.is_near(chance, 4.0 * (chance * (1.0 - chance) / F64(draws)).sqrt())
}
