// Noise for tests and checks. Programs can't import a .tests file, so this is a plain module.

// Returns a number below 1,000,003 that looks random, from a ray's place and a draw's number.
pub fn scramble(x: Int, y: Int, draw: Int = 1) -> Int {
  (7919 * x + 104_729 * y + draw).pow(2) % 1_000_003
}
