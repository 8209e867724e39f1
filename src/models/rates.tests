// The models' own table of rates, which is kept apart from the program's.
import ../timecode { Rate }

pub table ModelRate | title: Str | per_second: Int | dropped: Int {
  slow_film         | "23.976"   | 24              | 0
  film              | "24"       | 24              | 0
  pal               | "25"       | 25              | 0
  non_drop          | "29.97"    | 30              | 0
  drop              | "29.97df"  | 30              | 2
  thirty            | "30"       | 30              | 0
  fast_film         | "48"       | 48              | 0
  fast_pal          | "50"       | 50              | 0
  fast_non_drop     | "59.94"    | 60              | 0
  fast_drop         | "59.94df"  | 60              | 4
  sixty             | "60"       | 60              | 0
}

test "the models have every rate" {
  expect ModelRate.all.map(rate => rate.title) == Rate.all.map(rate => rate.title)
}
