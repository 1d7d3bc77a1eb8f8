test "the reserve isn't passed off as a good take" {
  shot = Shot { number: 9, first: 5, orders: [home], villain: none, start_tick: 0, end_tick: 30 }
  expect verdict_on(shot) == "home is in sight. Print it!"
  expect verdict_on(Shot { ..shot, is_reserve: true })
    == "no luck, so he falls back on his old way home."
}
