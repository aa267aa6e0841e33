// How numbers are written. Rounding never turns "a few" into 0%, or "nearly all" into 100%.

pub fn percent(part: Int, whole: Int) -> Text {
  require 0 <= part <= whole and whole > 0

  nearest = (200 * part + whole) / (2 * whole)
  if nearest == 0 and part > 0 { return "<1%" }
  if nearest == 100 and part < whole { return ">99%" }
  "{nearest}%"
}

pub fn reviews(count: Int) -> Text { count.with_noun("review", "reviews") }

expect [0, 4, 5, 125, 994, 995, 1000].map(part => percent(part, 1000))
  == ["0%", "<1%", "1%", "13%", "99%", ">99%", "100%"]

expect reviews(1) == "1 review" and reviews(4200) == "4,200 reviews"
