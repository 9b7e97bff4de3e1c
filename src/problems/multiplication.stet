// Third grade: multiplying past the times table.
import ../problem { Method, Problem }

pub const chestnuts = Problem {
  expression: "14 × 6",
  grade: 3,
  story: "Six boxes hold 14 chestnuts each. How many is that?",
  goal: "Split 14 into ten and 4, and multiply each part.",
  minutes: 21,
  methods: [
    Method {
      idea: :a,
      title: "Draw every one",
      work: ["::::::: ::::::: :::::::", "::::::: ::::::: :::::::", "1, 2, 3, ... 82, 83, 84"],
      explanation: "I drew all six boxes and counted. I had to start again twice.",
      insight: "Every box looks just the same.",
      minutes: 4,
      panels: 3,
    },
    Method {
      idea: :b,
      title: "Add six times",
      work: ["14+14+14+14+14+14", "14 28 42 56 70 84", "84 chestnuts"],
      explanation: "Each box is 14 more, so I kept on adding 14.",
      insight: "So that's what times 6 means.",
      minutes: 3,
      panels: 2,
    },
    Method {
      idea: :c,
      title: "Pair the boxes",
      work: ["14 + 14 = 28", "28 + 28 + 28", "= 84"],
      explanation: "I tied the boxes in twos, so there were only three to add.",
      insight: "You can make new groups out of the old ones!",
      minutes: 3,
      panels: 2,
    },
    Method {
      idea: :d,
      title: "Grow the table",
      work: [" 9 × 6 = 54", "60 66 72 78 84", "14 × 6 = 84"],
      explanation: "The sixes stop at 9, but I just kept going up by 6.",
      insight: "The times table doesn't have to stop!",
      minutes: 3,
      panels: 2,
    },
    Method {
      idea: :e,
      title: "Tens and loose ones",
      work: [
        "(10)(10)(10)(10)(10)(10)  60",
        " ::  ::  ::  ::  ::  ::   24",
        "                          84",
      ],
      explanation: "I bagged ten from each box. Six bags, and then the loose ones.",
      insight: "The bags are so easy to count.",
      minutes: 4,
      panels: 3,
    },
    Method {
      idea: :f,
      title: "Two sevens",
      work: ["ooooooo 7 × 6 = 42", "ooooooo 7 × 6 = 42", "        42 + 42 = 84"],
      explanation: "Each box has two rows of 7, and I know my sevens.",
      insight: "You can cut a big one into ones we know!",
      minutes: 4,
      panels: 3,
    },
    Method {
      idea: :g,
      title: "Split at ten",
      work: ["10 × 6 = 60", " 4 × 6 = 24", "60 + 24 = 84"],
      explanation: "Fourteen is 10 and 4. I did six of each, and put them together.",
      insight: "That would work for 17 × 6 too. Or for anything!",
      minutes: 4,
      panels: 2,
    },
    Method {
      idea: :x,
      title: "Digit by digit",
      work: ["1 × 6 = 6", "4 × 6 = 24", "so 624"],
      explanation: "I did the 1, and then the 4, and wrote them next to each other.",
      insight: "That 1 isn't a one. It's a ten, so it makes 60!",
      minutes: 3,
      panels: 2,
      grows_from: :d,
    },
    Method {
      idea: :y,
      title: "Only the ones",
      work: ["4 × 6 = 24", "and the 10", "10 + 24 = 34"],
      explanation: "I multiplied the 4, and then I put the ten back on.",
      insight: "Wait. Every box has a ten in it, not just the first.",
      minutes: 3,
      panels: 2,
      grows_from: :b,
    },
  ],
  short_steps: [(:a, :b), (:b, :c), (:b, :d), (:a, :e), (:c, :e), (:d, :f), (:x, :g), (:y, :f)],
  long_steps: [
    (:a, :d),
    (:b, :f),
    (:e, :g),
    (:f, :g),
    (:d, :g),
    (:f, :x),
    (:b, :x),
    (:d, :x),
    (:e, :x),
    (:a, :y),
    (:b, :y),
    (:c, :y),
    (:e, :y),
  ],
  common_ideas: [:a, :a, :b, :b, :b, :c, :c, :d, :d, :e, :f, :x, :x, :x, :y],
}
