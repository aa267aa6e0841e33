const earlier = [
  Filing { words: "graphics", topic: "Art" },
  Filing { words: "freezes", topic: "Speed" },
  Filing { words: "freezes", topic: "Crashes" },
  Filing { words: "crash", topic: "Crashes" },
]

expect topics_in(earlier) == ["Crashes", "Art", "Speed"]

expect suggest_topic("FREEZES", earlier) == "Crashes"
expect suggest_topic("the art style", earlier) == "Art"
expect suggest_topic("start menu", earlier) == "Start menu"
expect suggest_topic("énergie", []) == "Énergie"
expect suggest_topic("", earlier) == ""

expect topic_named("  crashes ", ["Art", "Crashes"]) == "Crashes"
expect topic_named("iPad   layout", ["Art"]) == "iPad layout"
