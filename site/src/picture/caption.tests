test "the reserve isn't passed off as a good take" {
  shot = Shot { number: 9, first: 5, orders: [home], villain: none, start: 0.0, end: 1.0 }
  expect verdict_on(shot) == "home is in sight. Print it!"
  expect verdict_on(Shot { ..shot, is_reserve: true })
    == "no luck, so he falls back on his old way home."
}
