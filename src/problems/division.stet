// Fourth grade: dividing when a ten is left over.
import ../problem { Method, Problem }

pub const origami = Problem {
  expression: "72 ÷ 3",
  grade: 4,
  story: "Three children share 72 sheets of origami. How many does each get?",
  goal: "Share the tens, then open the ten that is left over.",
  minutes: 20,
  methods: [
    Method {
      idea: :a,
      title: "Deal them out",
      work: [
        "///// ///// ///// ///// ////",
        "///// ///// ///// ///// ////",
        "///// ///// ///// ///// ////",
      ],
      explanation: "One for you, one for you, one for me. Everybody ended up with 24.",
      insight: "The three piles grow together.",
      minutes: 3,
      panels: 3,
    },
    Method {
      idea: :b,
      title: "Take away threes",
      work: ["72 69 66 63 60 57", "... 12 9 6 3 0", "24 times"],
      explanation: "Every time round uses 3 sheets, so I counted the times.",
      insight: "It's asking how many threes are in 72.",
      minutes: 3,
      panels: 2,
    },
    Method {
      idea: :c,
      title: "Guess and check",
      work: ["20 × 3 = 60  low", "25 × 3 = 75  high", "24 × 3 = 72  yes!"],
      explanation: "I guessed a share, and multiplied to see if it used them all.",
      insight: "You can divide by multiplying!",
      minutes: 3,
      panels: 2,
    },
    Method {
      idea: :d,
      title: "Packs of ten",
      work: [
        "[10][10] ////    one pack",
        "[10][10] ////    opened:",
        "[10][10] ////    10 + 2 = 12",
      ],
      explanation: "Two packs each. One pack was left, so I tore it open.",
      insight: "Give out whole packs first. That's much faster.",
      minutes: 4,
      panels: 3,
    },
    Method {
      idea: :e,
      title: "Thirty at a time",
      work: ["72 = 30 + 30 + 12", "     10 + 10 + 4", "24 each"],
      explanation: "Thirty sheets is ten each, and I could do that twice.",
      insight: "You can take away lots of threes at once.",
      minutes: 3,
      panels: 2,
    },
    Method {
      idea: :f,
      title: "Sixty and twelve",
      work: ["60 ÷ 3 = 20", "12 ÷ 3 = 4", "20 + 4 = 24"],
      explanation: "I broke 72 into two numbers that are both easy to share.",
      insight: "It doesn't have to be 70 and 2!",
      minutes: 3,
      panels: 2,
    },
    Method {
      idea: :g,
      title: "Tens, then ones",
      work: ["7 tens ÷ 3 = 2 r 1", "12 ones ÷ 3 = 4", "2 tens, 4 ones: 24"],
      explanation: "Share the tens. The one left over joins the ones. Then share those.",
      insight: "And with hundreds you just do it once more!",
      minutes: 4,
      panels: 2,
    },
    Method {
      idea: :x,
      title: "Drop the leftovers",
      work: ["7 ÷ 3 = 2", "2 ÷ 3 = 0", "so 20 each"],
      explanation: "Three goes into 7 twice, and it doesn't go into 2 at all.",
      insight: "That only uses 60. There are 12 sheets nobody got!",
      minutes: 3,
      panels: 2,
      grows_from: :a,
    },
    Method {
      idea: :y,
      title: "Carry a one",
      work: ["7 ÷ 3 = 2 r 1", "1 + 2 = 3, ÷ 3 = 1", "so 21 each"],
      explanation: "There was 1 left over, so I added it to the 2.",
      insight: "What's left over is a whole pack. It's ten, not one!",
      minutes: 3,
      panels: 2,
      grows_from: :c,
    },
  ],
  short_steps: [(:a, :b), (:a, :d), (:b, :e), (:c, :e), (:c, :f), (:y, :g), (:x, :f)],
  long_steps: [
    (:b, :c),
    (:d, :f),
    (:e, :f),
    (:d, :g),
    (:f, :g),
    (:a, :x),
    (:c, :x),
    (:d, :x),
    (:c, :y),
    (:d, :y),
    (:e, :y),
    (:f, :y),
  ],
  common_ideas: [:a, :a, :b, :b, :b, :c, :c, :d, :e, :e, :x, :x, :y, :y, :y],
}
