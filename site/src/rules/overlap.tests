import ./fixtures { study_of }
import ./paste { read_paste }

test "an earlier review cancels only one match" {
  great = Review { stars: 5, version: "1.0", text: "Great game" }
  later = Review { ..great, version: "1.1" }
  expect without_matches([great, later, great, great], [great]) == [later, great, great]
}

test "a review that was saved with its file's line breaks is still known for a match" {
  study = study_of([Review { stars: 1, version: "1.0", text: "Bad.\r\nWorse." }])
  again = read_paste("1,1.0,\"Bad.\r\nWorse.\"").reviews
  expect again.size == 1 and without_matches(again, pasted_before(study.groups)) == []
}
