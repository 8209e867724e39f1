fn handles(text: Str) -> (Int, Int) {
  found = parse(text.words().list())
  (found.before_cut, found.after_cut)
}

expect handles("") == (0, 0)
expect handles("cut") == (0, 0)
expect handles("dissolve 24") == (12, 12)
expect handles("dissolve 25 center") == (12, 13)
expect handles("dissolve 1") == (0, 1)
expect handles("dissolve 24 start") == (0, 24)
expect handles("wipe 24 end") == (24, 0)

test "a transition that's misspelled is never taken for a cut" {
  text = each(
    "disolve 24",
    "dissolve",
    "dissolve 0",
    "dissolve -4",
    "dissolve 1.5",
    "dissolve 24 middle",
    "dissolve 24 end 2",
    "cut 24",
    "dissolve 9223372036854775807",
    "wipe 99999999999999999999",
  )
  expect handles(text) fails Problem { .. }
}
