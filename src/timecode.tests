fn at(hours: Hours, minutes: Sixtieths, seconds: Sixtieths, frames: Sixtieths) -> Label {
  Label { hours, minutes, seconds, frames }
}

test "drop-frame counts match the published ones" {
  rate = Rate.drop_30
  expect rate.frame_of(at(0, 0, 59, 29)) == 1799
  expect rate.frame_of(at(0, 1, 0, 2)) == 1800
  expect rate.frame_of(at(0, 10, 0, 0)) == 17_982
  expect rate.frame_of(at(1, 0, 0, 0)) == 107_892
  expect rate.per_day() == 2_589_408
  expect Rate.drop_60.frame_of(at(0, 1, 0, 4)) == 3600
  expect Rate.drop_60.frame_of(at(1, 0, 0, 0)) == 215_784
}

test "each rate counts an hour as its name says" {
  hours = Rate.all.map(rate => "{rate.title}={rate.frame_of(at(1, 0, 0, 0))}").join(" ")
  expect hours
    == "23.976=86400 24=86400 25=90000 29.97=108000 29.97df=107892 30=108000 "
      + "48=172800 50=180000 59.94=216000 59.94df=215784 60=216000"
}

test "frames on other days wrap at midnight" {
  rate = Rate.drop_30
  expect rate.label_of(-1) == at(23, 59, 59, 29)
  expect rate.label_of(rate.per_day()) == at(0, 0, 0, 0)
  expect rate.label_of(rate.per_day() + 1800) == at(0, 1, 0, 2)
}
