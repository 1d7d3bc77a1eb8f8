import ./helpers { compose, walk }

test "each neighbor that has been rung shuts a door, but home's stays open" {
  // These are 213456, 214356, 124356 and 124365, which are all neighbors of each other.
  rung = [home] + walk([0, 2, 0, 4])
  expect List.filled_by(5, at => ways_out(rung[..at + 1])) == [12, 12, 11, 10, 9]
  expect not open_doors(rung)[4] and open_doors(rung)[10]
}

test "the opening scale is no rescue" {
  expect not is_rescued([home]) and tension([home]) == 0.0
  expect is_rescued([home] + walk([0, 0]))
}

test "a short piece grows tense, is cornered at the last, and is rescued" {
  piece = compose(each(1..=20), 60)
  tensions = List.filled_by(piece.size, at => tension(piece[..at + 1]))
  third = piece.size / 3
  expect tensions[..third].sum()
    < tensions[third..2 * third].sum()
    < tensions[2 * third..3 * third].sum()
  expect is_cornered(piece[..piece.size - 1])
  expect tensions[piece.size - 2..] == [1.0, 0.0]
}

test "the bells are cornered at one way out, and not at two or none" {
  here = walk([0, 1, 2])[2]
  ways = each(0, 1, 2)
  rung = [home] + here.neighbors()[ways..] + [here]
  expect ways_out(rung) == ways and is_cornered(rung) == (ways == 1)
}

fn fewest_ways_out(piece: [Order]) -> Int? {
  List.filled_by(piece.size - 1, at => ways_out(piece[..at + 1])).min()
}

test "a piece that comes to its passage with a side door still open is cornered all the same" {
  set_time_limit(120s)
  (seed, planned_length) = each((896, 60), (5203, 160), (11753, 360))
  expect fewest_ways_out(compose(seed, planned_length)) == 1
}

// The shorter the plan, the more side doors are left open, which is rare at the page's lengths.
type ShortPlan = Int where 0 <= it <= 60

test "every piece comes down to one way out" (seed: Int, planned_length: ShortPlan) {
  set_time_limit(120s)
  expect fewest_ways_out(compose(seed, planned_length)) == 1
}
