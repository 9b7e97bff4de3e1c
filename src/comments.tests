import ./rehearsal { teach_in_order }
import ./samples { any_lesson, class_42_after, sample_lesson, short_lesson }

fn taught_by(order: [Seat]) -> Lesson {
  teach_in_order(sample_lesson(), order) else panic("that order can't be taught")
}

fn text_of(entries: [Entry]) -> List<Text> {
  entries.flat_map(entry => [entry.heading] + entry.lines.map(line => line.text))
}

test "the comments count who got there, and suggest a better order" {
  expect text_of(closing(short_lesson(), taught_by([0, 3, 4, 2]))) == [
    "8 of 16 children reached the aim",
    "A good start, but some children needed one more stepping stone.",
    "A → D → G took 11 of your 21 minutes.",
    "Left behind: Hana, Itsuki, Jun, Ken, Mei, Umi, Wataru and Yui.",
    "The mistakes",
    "Hana, Wataru and Yui went home believing X.",
    "Jun went home believing Y.",
    "Another order, with hindsight: the best that we found",
    "A → D → X → G would have brought 11 to the aim.",
    "That's Aoi, Goro, Hana and Emi.",
    "For Hana, erase Aoi's A.",
  ]
}

test "each verdict begins and ends where it should" {
  expect verdict(each(-15, -1, 0)).starts_with("A beautiful lesson.")
  expect verdict(each(1, 2)).starts_with("A fine lesson.")
  expect verdict(each(3, 6)).starts_with("A good start,")
  expect verdict(each(7, 15)).starts_with("The steps were too steep today.")
}

test "another order is suggested even if it brings just one more child to the aim" {
  comments = text_of(closing(taught_by([3, 2]), taught_by([5, 2])))
  expect comments[0] == "5 of 16 children reached the aim"
  expect comments[1].starts_with("A fine lesson.")
  expect comments.has("E → G would have brought 6 to the aim.")
}

test "the comments say whether a mistake was well timed" {
  expect text_of(closing(taught_by([0, 4]), short_lesson()))
    .has("At step 2, Hana's mistake, X, helped 11 children.")
  expect text_of(closing(taught_by([4, 0]), short_lesson()))
    .has("At step 1, Hana's mistake, X, helped nobody.")
}

test "no other order is suggested to a teacher who did as well or better" {
  comments = text_of(closing(each(short_lesson(), taught_by([0, 3, 4, 2])), short_lesson()))
  expect comments[1].starts_with("A beautiful lesson")
    and not comments.any(text => text.starts_with("Another order"))
}

test "a teacher who had the right order, but erased the wrong work, is told what to erase" {
  var taught = sample_lesson()
  taught.invite(0, [])
  taught.hand_back(1)
  taught.save()
  taught.invite(3, [])
  taught.invite(4, [0, 3])
  taught.invite(2, [])

  comments = text_of(closing(taught, taught_by([0, 3, 4, 2])))
  expect comments[0] == "1 of 16 children reached the aim"
  expect comments.has("A → D → X → G took 14 of your 21 minutes.")
  expect comments.has("A → D → X → G would have brought 11 to the aim.")
  expect comments.has("For Hana, erase Aoi's A.")
}

// This reads only the adviser's words, as a player would.
test "doing all that the adviser says brings as many to the aim as promised" (class_number: u32) {
  dealt = any_lesson(class_number)
  sentences = text_of(closing(dealt, rehearsal.best_lesson(dealt)))
  promise = sentences.first_where(sentence => sentence.contains("would have brought"))
    else panic("no order was suggested")

  // Unless the promise says how partners sit, it has to hold however they sit in each talk.
  is_pairing_given = promise.contains("partners side by side")
  free_talks = if is_pairing_given { 0 } else { promise.count("talk about") }
  for changes in 0..(1 << free_talks) {
    reached = as_advised(dealt, sentences, changes).count_understanding(aim)
    expect promise.contains("would have brought {reached} to the aim")
  }

  expect is_pairing_given == sentences.any(sentence => sentence.contains("talk over"))
}

// Teaches the lesson that's advised. `changes` has a bit for each talk, to change partners first.
fn as_advised(dealt: Lesson, sentences: [Text], changes: Int) -> Lesson {
  var current = dealt, talks_held = 0
  advice = sentences.join(" ")
  presenters = named_after(advice, "That's ")
  for presenter in presenters {
    while not current.hand().has(presenter) {
      up = current.pile[0]
      if presenters.has(up) { current.save() } else { current.hand_back(up) }
    }

    erased = named_after(advice, "For {roster.name(presenter)}, erase ")
    expect current.invite(presenter, erased) succeeds

    for work in talks_after(sentences, presenter) {
      expect not current.is_over()
      if ((changes >> talks_held) & 1) == 1 { current.change_partners() }
      expect current.talk_over(work) succeeds
      talks_held += 1
    }
  }

  current
}

// Returns the work that the advice says to talk over once this child has presented.
fn talks_after(sentences: [Text], presenter: Seat) -> List<Seat> {
  var works = List<Seat>(), is_due = false
  for sentence in sentences {
    is_due = sentence.starts_with("After {roster.name(presenter)} presents,")
      or (is_due and sentence.starts_with("Then "))
    if is_due { works += named_after(sentence, "talk over ") }
  }

  works
}

// Returns the children in the rest of the sentence that has this opening, in the order named.
fn named_after(text: Str, opening: Str) -> List<Seat> {
  rest = text.cut_text(opening).1 else return []
  rest.cut('.').0.words().filter_map(word => {
    seats.first_where(seat => word.starts_with(roster.name(seat)))
  })
}

test "a lesson with no steps isn't told that they were too steep" {
  comments = text_of(closing(sample_lesson(), taught_by([0, 3, 4, 2])))
  expect comments[1] == "Nobody presented G, so the class never had the chance to reach it."
}

test "the comments count a talk in the order, in the minutes and in what a mistake did" {
  taught = class_42_after(["invite Aoi", "invite Taro", "talk Aoi"])
  comments = text_of(closing(taught, taught))
  expect comments.has("X → A → talk about X took 7 of your 21 minutes.")
  expect comments.has("At step 1, Aoi's mistake, X, helped nobody.")
  expect comments.has("At step 3, the talk about Aoi's mistake, X, helped 10 children.")
  expect not comments.any(text => text.contains("believing X"))
}

test "the advice says when to hold each talk, and about whose work" {
  var rehearsed = taught_by([0, 2, 3])
  rehearsed.talk_over(2)
  rehearsed.talk_over(3)
  rehearsed.invite(4, [2])
  expect text_of(closing(sample_lesson(), rehearsed)).last_items(6) == [
    "A → G → D → talk about G → talk about D → X would have brought 8 to the aim, "
      + "with partners side by side throughout.",
    "That's Aoi, Emi, Goro and Hana.",
    "For Goro, erase Aoi's A.",
    "After Goro presents, talk over Emi's G.",
    "Then talk over Goro's D.",
    "For Hana, erase Emi's G.",
  ]
}
