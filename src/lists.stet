// A helper for lists of ids, positions or counts.

// Returns the numbers in order, without repeats.
pub fn once_each(take numbers: List<Size>) -> List<Size> {
  numbers.sort()
  numbers.dedup()
  numbers
}
