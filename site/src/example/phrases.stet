// What the players of a made-up game say. In each phrase the feature is in [brackets], and the
// words that judge it are in <angles>.
import ../rules/marks { Theme }

// `chances` is the percentage of reviews that bring it up, from one star to five. `once_patched`
// scales those, in percent, for the versions after the first.
pub data Opinion { theme: Theme, chances: List<Int>, once_patched: Int = 100, phrases: List<Text> }

pub const opinions: List<Opinion> = [
  Opinion {
    theme: Theme { topic: "Art", verdict: :praise },
    chances: [14, 24, 38, 48, 56],
    phrases: [
      "The [art] is <absolutely gorgeous>.",
      "Every [background] <looks like a painting>.",
      "I <can't stop taking screenshots> of the [scenery].",
      "<Beautiful hand-drawn> [graphics].",
      "The little fox's [animations] are <so charming>.",
      "Honestly the <prettiest> [art style] on my phone.",
    ],
  },
  Opinion {
    theme: Theme { topic: "Puzzles", verdict: :praise },
    chances: [2, 8, 18, 32, 40],
    phrases: [
      "The light [puzzles] are <clever without being cruel>.",
      "Each [level] <teaches you something new>.",
      "<Really satisfying> [puzzles], especially in the marsh.",
      "The mirror [stages] <made me feel like a genius>.",
    ],
  },
  Opinion {
    theme: Theme { topic: "Music", verdict: :praise },
    chances: [2, 5, 10, 18, 24],
    phrases: [
      "The [soundtrack] is <wonderfully calming>.",
      "Wear headphones, the [music] is <a treat>.",
      "I've been <happily humming> the harbor [theme] all day.",
    ],
  },
  Opinion {
    theme: Theme { topic: "Crashes", verdict: :complaint },
    chances: [82, 64, 42, 18, 4],
    once_patched: 35,
    phrases: [
      "It [crashes] <every time I open the map>.",
      "The game [freezes] <constantly> after chapter two.",
      "<Can't get past the title screen> without a [crash].",
      "[Crashing] <five times in an hour> is not okay.",
      "I get a [black screen] <on almost every launch>.",
    ],
  },
  Opinion {
    theme: Theme { topic: "Ads", verdict: :complaint },
    chances: [26, 28, 22, 12, 3],
    once_patched: 210,
    phrases: [
      "There are <way too many> [ads].",
      "An [ad] after every level <kills the mood>.",
      "The thirty-second [video ads] are <unbearable>.",
      "[Pop-ups] <keep interrupting> the story.",
    ],
  },
  Opinion {
    theme: Theme { topic: "Energy", verdict: :complaint },
    chances: [22, 28, 26, 14, 4],
    phrases: [
      "The [energy system] is <a shameless cash grab>.",
      "[Lamp oil] <runs out after ten minutes>, then you pay or wait.",
      "<I hate waiting> for [energy] to refill.",
    ],
  },
  Opinion {
    theme: Theme { topic: "Lost progress", verdict: :complaint },
    chances: [26, 14, 4, 1, 0],
    once_patched: 60,
    phrases: [
      "My [save] <just vanished> overnight.",
      "[Cloud sync] <wiped six hours of play>.",
      "<Lost all> my [progress] when I changed phones.",
    ],
  },
  Opinion {
    theme: Theme { topic: "Battery", verdict: :complaint },
    chances: [6, 10, 14, 10, 3],
    phrases: ["It <eats through> my [battery].", "My [phone] gets <too hot to hold>."],
  },
  Opinion {
    theme: Theme { topic: "Puzzles", verdict: :complaint },
    chances: [4, 8, 9, 4, 1],
    phrases: ["The later [puzzles] are <pure guesswork>.", "[Level 31] is <unfairly hard>."],
  },
]

// There's a list for each rating, from one star to five.
pub const openings: List<List<Text>> = [
  ["Ugh.", "I pre-ordered Lanternfall months ago.", "Where do I start?", "One star for now."],
  ["I wanted to love this.", "Played for two evenings.", "Hmm.", "My sister told me to get it."],
  ["Mixed feelings.", "About four hours in.", "Three stars for now.", "Playing on a tablet."],
  [
    "Nearly five stars.",
    "Just finished chapter three.",
    "My new commute game.",
    "Day one player here.",
  ],
  [
    "Wow.",
    "I never write reviews.",
    "Playing Lanternfall with my daughter.",
    "Stayed up until 2am.",
  ],
]

pub const closings: List<List<Text>> = [
  ["Uninstalled.", "I want a refund.", "Did anyone test this?"],
  ["I'll check back in a month.", "Shame.", "Devs, are you reading these?"],
  ["We'll see.", "Might change my rating later.", "Waiting for the next update."],
  ["Keep it up!", "Looking forward to more.", "Give it a try."],
  ["More chapters please!", "Thank you, devs ❤️", "Told all my friends."],
]
