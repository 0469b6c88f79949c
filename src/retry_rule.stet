// Says which retry is joined by something that the carrier didn't accept. One-part sends and the
// sendings of multipart texts both follow this rule.

// Returns the next of the sorted `candidates` in the same file as `at` (`A1# A1`), or else the
// first in another file, even an earlier one (`A1 | A1#`). One that came before it in its own file
// can't be its retry (`A1 A1#`). plans.tests has the notation.
pub fn retry_among(candidates: [Size], at: Size, file_of: fn(Size) -> Size) -> Size? {
  file = file_of(at)
  next = candidates.get(candidates.partition_point(each => each <= at))
  if next is some(found) and file_of(found) == file { return found }
  if candidates.first() is some(found) and file_of(found) != file { return found }

  // No earlier file has a candidate, so the next one is the first in another file.
  next
}
