// A helper for the scripts in this folder.

// A busy machine can spoil a timing, so it gets three tries.
pub fn passes_in_three_tries<E>(is_in_time: fn() -> Bool fails E) -> Bool {
  for _ in 0..3 {
    if is_in_time() { return true }
  }

  false
}
