// First grade: subtracting across ten.
import ../problem { Method, Problem }

pub const persimmons = Problem {
  expression: "13 - 9",
  grade: 1,
  story: "We picked 13 persimmons and ate 9. How many are left?",
  goal: "Take the 9 out of the ten all at once, without counting.",
  minutes: 21,
  methods: [
    Method {
      idea: :a,
      title: "Draw and cross out",
      work: ["x x x x x x x x x o o o o", "                  1 2 3 4", "4 are left"],
      explanation: "I drew all 13 and crossed out the ones we ate. Then I counted.",
      insight: "I can see the four that nobody ate!",
      minutes: 3,
      panels: 3,
    },
    Method {
      idea: :b,
      title: "Count back",
      work: ["13 → 12 11 10 9 8", "     7 6 5 4", "9 hops back: 4"],
      explanation: "I went back one for each persimmon, and kept track on my fingers.",
      insight: "Each hop is one persimmon gone.",
      minutes: 3,
      panels: 2,
    },
    Method {
      idea: :c,
      title: "Count up from 9",
      work: ["9 → 10 11 12 13", "     1  2  3  4", "4 more makes 13"],
      explanation: "Nine is nearly 13 already, so I counted how many more it takes.",
      insight: "You can take away by going up?!",
      minutes: 3,
      panels: 2,
    },
    Method {
      idea: :d,
      title: "A tray of ten",
      work: ["[x x x x x]    o o o", "[x x x x o]", "1 in the tray and 3 outside"],
      explanation: "Ten fit in the tray. We ate from the tray, so only one is still in it.",
      insight: "I didn't even have to count the nine.",
      minutes: 4,
      panels: 3,
    },
    Method {
      idea: :e,
      title: "Down through ten",
      work: ["9 is 3 and 6", "13 - 3 = 10", "10 - 6 = 4"],
      explanation: "First I ate the 3 to get to ten. Then I still had 6 to eat.",
      insight: "Ten is a good place to stop and rest.",
      minutes: 3,
      panels: 2,
    },
    Method {
      idea: :f,
      title: "Up through ten",
      work: [" 9 + 1 = 10", "10 + 3 = 13", " 1 + 3 = 4"],
      explanation: "It's one jump from 9 to ten, and then a jump of 3 to 13.",
      insight: "Two jumps, and you're there.",
      minutes: 3,
      panels: 2,
    },
    Method {
      idea: :g,
      title: "Take from the ten",
      work: ["13 is 10 and 3", "10 - 9 = 1", " 1 + 3 = 4"],
      explanation: "I took all 9 out of the ten. That leaves 1, and the 3 are still there.",
      insight: "Then 14 - 9 is just 1 and 4!",
      minutes: 4,
      panels: 2,
    },
    Method {
      idea: :x,
      title: "Flip the ones",
      work: ["3 - 9 won't go", "9 - 3 = 6", "10 + 6 = 16"],
      explanation: "You can't take 9 from 3, so I did it the other way round. I got 16.",
      insight: "We ate some and got more? We have to open the ten!",
      minutes: 3,
      panels: 2,
      grows_from: :a,
    },
    Method {
      idea: :y,
      title: "Count the 13 too",
      work: ["13 12 11 10 9", "8 7 6 5", "9 numbers: 5"],
      explanation: "I said nine numbers, starting at 13, and I landed on 5.",
      insight: "It's the jumps that count, not the numbers you say.",
      minutes: 2,
      panels: 2,
      grows_from: :b,
    },
  ],
  short_steps: [
    (:a, :b),
    (:a, :d),
    (:b, :c),
    (:b, :e),
    (:c, :f),
    (:e, :f),
    (:x, :g),
    (:y, :e),
    (:y, :f),
  ],
  long_steps: [
    (:a, :c),
    (:d, :e),
    (:d, :g),
    (:e, :g),
    (:f, :g),
    (:a, :x),
    (:d, :x),
    (:e, :x),
    (:a, :y),
    (:b, :y),
    (:c, :y),
  ],
  common_ideas: [:a, :a, :a, :b, :b, :b, :c, :c, :d, :e, :f, :x, :x, :x, :y],
}
