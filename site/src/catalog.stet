// The films that can be shown: any print, at any of three lengths.

// Each print number is the seed of a different piece.
pub type Print = Int where 1 <= it <= 999_999

// A film is planned to have about this many changes.
pub table Length | changes: Int | minutes: Int {
  short          | 60           | 2
  feature        | 160          | 5
  epic           | 360          | 12
}

pub fn any_print() -> Print { 1 + Random.below(999_999) }
