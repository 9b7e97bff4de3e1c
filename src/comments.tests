import ./rehearsal
import ./samples {
  Move, any_lesson, class_42, sample_lesson, short_lesson, taught_in_order, taught_with,
}

// This brings 11 to the aim, where the short lesson brings 8.
fn better_lesson() -> Lesson {
  taught_in_order(sample_lesson(), ["Aoi", "Goro", "Hana", "Emi"])
}

fn text_of(entries: [Entry]) -> List<Text> {
  entries.flat_map(entry => [entry.heading] + entry.lines.map(line => line.text))
}

test "the comments count who got there, and suggest a better order" {
  expect text_of(closing(short_lesson(), better_lesson())) == [
    "8 of 16 children reached the aim",
    "A good start, but some children needed one more stepping stone.",
    "A → D → G took 11 of your 21 minutes.",
    "Left behind: Hana, Itsuki, Jun, Ken, Mei, Umi, Wataru and Yui.",
    "The mistakes",
    "Hana, Wataru and Yui went home believing X.",
    "Jun went home believing Y.",
    "Another order, with hindsight: the best that we found",
    "A → D → X → G would have brought 11 to the aim.",
    "That's Aoi, Goro, Hana and Emi.",
    "For Hana, erase Aoi's A.",
  ]
}

test "each verdict begins and ends where it should" {
  expect verdict(each(-15, -1, 0)).starts_with("A beautiful lesson.")
  expect verdict(each(1, 2)).starts_with("A fine lesson.")
  expect verdict(each(3, 6)).starts_with("A good start,")
  expect verdict(each(7, 15)).starts_with("The steps were too steep today.")
}

test "another order is suggested even if it brings just one more child to the aim" {
  taught = taught_in_order(sample_lesson(), ["Goro", "Emi"])
  comments = text_of(closing(taught, taught_in_order(sample_lesson(), ["Itsuki", "Emi"])))
  expect comments[0] == "5 of 16 children reached the aim"
  expect comments[1].starts_with("A fine lesson.")
  expect comments.has("E → G would have brought 6 to the aim.")
}

test "the comments say whether a mistake was well timed" {
  expect text_of(closing(taught_in_order(sample_lesson(), ["Aoi", "Hana"]), short_lesson()))
    .has("At step 2, Hana's mistake, X, helped 11 children.")
  expect text_of(closing(taught_in_order(sample_lesson(), ["Hana", "Aoi"]), short_lesson()))
    .has("At step 1, Hana's mistake, X, helped nobody.")
}

test "no other order is suggested to a teacher who did as well or better" {
  comments = text_of(closing(each(short_lesson(), better_lesson()), short_lesson()))
  expect comments[1].starts_with("A beautiful lesson")
    and not comments.any(text => text.starts_with("Another order"))
}

test "a teacher who had the right order, but erased the wrong work, is told what to erase" {
  taught = taught_with(sample_lesson(), [
    :invite("Aoi"),
    :invite("Goro"),
    :invite_erasing("Hana", ["Aoi", "Goro"]),
    :invite("Emi"),
  ])

  comments = text_of(closing(taught, better_lesson()))
  expect comments[0] == "1 of 16 children reached the aim"
  expect comments.has("A → D → X → G took 14 of your 21 minutes.")
  expect comments.has("A → D → X → G would have brought 11 to the aim.")
  expect comments.has("For Hana, erase Aoi's A.")
}

// This reads only the adviser's words, as a player would.
test "doing all that the adviser says brings as many to the aim as promised" (class_number: u32) {
  dealt = any_lesson(class_number)
  sentences = text_of(closing(dealt, rehearsal.best_lesson(dealt)))
  promise = sentences.first_where(sentence => sentence.contains("would have brought"))
    else panic("no order was suggested")

  reached = taught_with(dealt, advised_moves(sentences)).count_understanding(aim)
  expect promise.contains("would have brought {reached} to the aim")

  // Those moves never change partners, so the promise has to say so if there's a talk.
  expect promise.contains("partners side by side")
    == sentences.any(sentence => sentence.contains("talk over"))
}

fn advised_moves(sentences: [Text]) -> List<Move> {
  advice = sentences.join(" ")
  named_after(advice, "That's ").flat_map(presenter => {
    erased = named_after(advice, "For {presenter}, erase ")
    talks = talks_after(sentences, presenter).map(author => Move.talk(author))
    [Move.invite_erasing(presenter, erased)] + talks
  })
}

// Returns whose work the advice says to talk over once this child has presented.
fn talks_after(sentences: [Text], presenter: Str) -> List<Text> {
  var authors = List<Text>(), is_due = false
  for sentence in sentences {
    is_due = sentence.starts_with("After {presenter} presents,")
      or (is_due and sentence.starts_with("Then "))
    if is_due { authors += named_after(sentence, "talk over ") }
  }

  authors
}

// Returns the children in the rest of the sentence that has this opening, in the order named.
fn named_after(text: Str, opening: Str) -> List<Text> {
  rest = text.cut_text(opening).1 else return []
  rest.cut('.').0.words().filter_map(word => {
    seats
      .first_where(seat => word.starts_with(roster.name(seat)))
      .map(seat => Text(roster.name(seat)))
  })
}

test "a lesson with no steps isn't told that they were too steep" {
  comments = text_of(closing(sample_lesson(), better_lesson()))
  expect comments[1] == "Nobody presented G, so the class never had the chance to reach it."
}

test "the comments count a talk in the order, in the minutes and in what a mistake did" {
  taught = taught_with(class_42(), [:invite("Aoi"), :invite("Taro"), :talk("Aoi")])
  comments = text_of(closing(taught, taught))
  expect comments.has("X → A → talk about X took 7 of your 21 minutes.")
  expect comments.has("At step 1, Aoi's mistake, X, helped nobody.")
  expect comments.has("At step 3, the talk about Aoi's mistake, X, helped 10 children.")
  expect not comments.any(text => text.contains("believing X"))
}

test "the advice says when to hold each talk, and about whose work" {
  rehearsed = taught_with(sample_lesson(), [
    :invite("Aoi"),
    :invite("Emi"),
    :invite("Goro"),
    :talk("Emi"),
    :talk("Goro"),
    :invite_erasing("Hana", ["Emi"]),
  ])

  expect text_of(closing(sample_lesson(), rehearsed)).last_items(6) == [
    "A → G → D → talk about G → talk about D → X would have brought 8 to the aim, "
      + "with partners side by side throughout.",
    "That's Aoi, Emi, Goro and Hana.",
    "For Goro, erase Aoi's A.",
    "After Goro presents, talk over Emi's G.",
    "Then talk over Goro's D.",
    "For Hana, erase Emi's G.",
  ]
}
