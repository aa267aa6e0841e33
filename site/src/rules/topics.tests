const earlier = [
  Filing { words: "graphics", topic: "Art" },
  Filing { words: "freezes", topic: "Speed" },
  Filing { words: "freezes", topic: "Crashes" },
  Filing { words: "crash", topic: "Crashes" },
]

expect topics_in(earlier) == ["Crashes", "Art", "Speed"]

expect suggest_topic("FREEZES", earlier) == "Crashes"
expect suggest_topic("the art style", earlier) == "Art"
expect suggest_topic("start menu", earlier) == "Start menu"
expect suggest_topic("énergie", []) == "Énergie"
expect suggest_topic("", earlier) == ""

expect topic_named("  crashes ", ["Art", "Crashes"]) == "Crashes"
expect topic_named("iPad   layout", ["Art"]) == "iPad layout"

test "typing a topic's name finds it, however its accents were encoded" {
  (highlighted, typed): (Text, Text) = each(("İnternet", "İnternet"), ("qualite\u{301}", "Qualité"))
  suggested = suggest_topic(highlighted, [])
  expect topic_named(typed, [suggested]) == suggested
}
