// Fifth grade: adding fractions with different denominators.
import ../problem { Method, Problem }

pub const barley_tea = Problem {
  expression: "1/2 + 1/3",
  grade: 5,
  story: "We pour 1/2 liter and 1/3 liter of tea into one jug. How much is that?",
  goal: "Rename both fractions so that they count the same unit.",
  minutes: 20,
  methods: [
    Method {
      idea: :a,
      title: "Fold paper strips",
      work: ["[======      ] a half", "[      ====  ] a third", "the gap fits in 6 times: 5/6"],
      explanation: "I laid them end to end, and measured the strip with the bit left over.",
      insight: "It's nearly a whole, but not quite.",
      minutes: 3,
      panels: 3,
    },
    Method {
      idea: :b,
      title: "Think of a clock",
      work: ["30 min + 20 min", "= 50 min", "50/60 of an hour"],
      explanation: "I pretended that it was half an hour and a third of an hour.",
      insight: "Minutes measure both of them!",
      minutes: 3,
      panels: 2,
    },
    Method {
      idea: :c,
      title: "A dozen cups",
      work: ["1/2 of 12 = 6", "1/3 of 12 = 4", "10 of 12 cups"],
      explanation: "Say that a liter fills 12 cups. Then it's just 6 cups and 4 cups.",
      insight: "You picked 12 because 2 and 3 both go into it.",
      minutes: 3,
      panels: 2,
    },
    Method {
      idea: :d,
      title: "Cut both ways",
      work: ["[#][#][#]   [#][ ][ ]", "[ ][ ][ ] + [#][ ][ ]", "3 pieces + 2 pieces, of 6"],
      explanation: "I cut one square across and one down. Then I cut both, both ways.",
      insight: "Now all of the pieces are the same size.",
      minutes: 4,
      panels: 3,
    },
    Method {
      idea: :e,
      title: "Number line",
      work: ["0      1/3 1/2          1", "|---|---|---|---|---|---|", "hop 3, hop 2, land on 5/6"],
      explanation: "I looked for marks that a half and a third both land on.",
      insight: "The same point can have two names.",
      minutes: 4,
      panels: 3,
    },
    Method {
      idea: :f,
      title: "List equal names",
      work: ["1/2 = 2/4 = 3/6", "1/3 = 2/6", "3/6 + 2/6 = 5/6"],
      explanation: "I wrote other names for each one, until the bottoms matched.",
      insight: "Sixths turn up in both lists!",
      minutes: 3,
      panels: 2,
    },
    Method {
      idea: :g,
      title: "Find a common unit",
      work: ["2 × 3 = 6: sixths", "1×3/6 + 1×2/6", "= 5/6"],
      explanation: "Multiply the bottoms, and you get a unit that fits them both.",
      insight: "So 1/4 + 1/5 would be in twentieths!",
      minutes: 4,
      panels: 2,
    },
    Method {
      idea: :x,
      title: "Add tops, bottoms",
      work: ["1 + 1 = 2", "2 + 3 = 5", "so 2/5"],
      explanation: "I added the tops, and I added the bottoms.",
      insight: "But 2/5 is less than the half we started with!",
      minutes: 3,
      panels: 2,
      grows_from: :a,
    },
    Method {
      idea: :y,
      title: "Rename the bottoms",
      work: ["1/2 → 1/6", "1/3 → 1/6", "1/6 + 1/6 = 2/6"],
      explanation: "The bottoms have to match, so I made them both 6.",
      insight: "If the pieces get smaller, you need more of them.",
      minutes: 3,
      panels: 2,
      grows_from: :e,
    },
  ],
  short_steps: [(:a, :d), (:a, :e), (:b, :c), (:c, :d), (:e, :f), (:x, :d), (:x, :f), (:y, :g)],
  long_steps: [
    (:b, :e),
    (:c, :f),
    (:d, :g),
    (:f, :g),
    (:a, :x),
    (:b, :x),
    (:c, :x),
    (:d, :y),
    (:e, :y),
    (:f, :y),
  ],
  common_ideas: [:a, :a, :b, :b, :b, :c, :c, :d, :e, :f, :x, :x, :x, :x, :y],
}
