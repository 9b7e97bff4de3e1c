import ./problems/division { origami }
import ./problems/multiplication { chestnuts }
import ./samples { class_42, sample_lesson, short_lesson, taught_in_order, taught_with }

fn texts(entry: Entry) -> List<Text> { entry.lines.map(line => line.text) }

fn entry_for(taught: Lesson, name: Str) -> Entry {
  child_by_child(taught).first_where(entry => entry.heading.starts_with(name))
    else panic("there's no entry for {name}")
}

test "a step's entry names who followed, from where, and why the others didn't" {
  entry = step_by_step(short_lesson())[2]
  expect entry.heading == "Step 3: Emi showed G (Take from the ten), beside D"
  expect texts(entry) == [
    "Aoi, Daiki, Goro, Nao, Riku, Sora and Taro followed from D.",
    "Hana, Jun, Wataru and Yui still believed their own mistake.",
    "Mei and Umi understood nothing close to it.",
    "Itsuki needed E on the board beside it.",
    "Ken needed F on the board beside it.",
  ]
}

test "a child's entry names the presentation behind each gain, and what stopped them" {
  expect entry_for(short_lesson(), "Hana").heading
    == "Hana wrote X (Flip the ones), and understood A"
  expect texts(entry_for(short_lesson(), "Hana")) == [
    "Got to D from A at step 2, when Goro presented.",
    "Didn't reach the aim: at step 3, still believed their own mistake.",
  ]
  expect texts(entry_for(short_lesson(), "Emi")) == ["Learned nothing new today."]
}

test "a child sees through a mistake, and gets from there to a sound method" {
  taught = taught_in_order(sample_lesson(), ["Aoi", "Hana", "Emi"])
  expect texts(entry_for(taught, "Hana")) == [
    "Saw through X using A at step 2, when Hana presented.",
    "Got to G from X at step 3, when Emi presented.",
  ]
}

test "there are notes even if nobody presented" {
  expect step_by_step(sample_lesson())[0].heading == "Nobody went to the board."
  entries = child_by_child(sample_lesson())
  expect entries[0].lines[1].text == "Didn't reach the aim: nobody presented G."
  expect entries[15].heading.starts_with("Emi wrote G")
}

test "Hana sees through her own Y beside B, which it grew from" {
  taught = taught_in_order(roster.deal(chestnuts, 11), ["Umi", "Hana"])
  expect texts(entry_for(taught, "Hana"))[0]
    == "Saw through Y using B at step 2, when Hana presented."
}

// Returns the names of the children who followed this step from this idea, as the notes give them.
fn followers_from(entry: Entry, letter: Str) -> List<Text> {
  lines = texts(entry).filter(text => text.ends_with("followed from {letter}."))
  seats.map(seat => Text(roster.name(seat))).filter(name => lines.any(text => text.contains(name)))
}

test "in 14 × 6, Y beside B helps everyone who understands B" {
  entry = step_by_step(taught_in_order(roster.deal(chestnuts, 11), ["Umi", "Hana"]))[1]
  followers = followers_from(entry, "B")
  expect followers.size == 12 and followers.has("Hana")
  expect texts(entry).has("Goro needed E on the board beside it.")
  expect texts(entry).has("Mei and Nao needed F on the board beside it.")
}

test "in 14 × 6, X beside D helps everyone who understands D" {
  entry = step_by_step(taught_in_order(roster.deal(chestnuts, 8), ["Nao", "Riku"]))[1]
  followers = followers_from(entry, "D")
  expect followers.size == 12 and ["Riku", "Mei", "Emi"].all(name => followers.has(name))
  expect texts(entry).has("Daiki and Hana understood nothing close to it.")
  expect texts(entry).has("Itsuki needed E on the board beside it.")
}

test "in 72 ÷ 3, Y beside C helps everyone who understands C" {
  entry = step_by_step(taught_in_order(roster.deal(origami, 4), ["Emi", "Wataru"]))[1]
  expect texts(entry)[0] == "Emi, Goro, Hana, Jun, Ken, Sora and Wataru followed from C."
}

test "a mistake on an empty board helps nobody, and its author needed the method behind it" {
  entry = step_by_step(taught_in_order(roster.deal(chestnuts, 3), ["Riku"]))[0]
  expect texts(entry)[0] == "Nobody gained anything from it."
  expect texts(entry).has("Goro, Itsuki, Riku and Wataru needed B on the board beside it.")
}

test "Sora, who wrote the aim, is left behind by neither a method nor a mistake" {
  taught = taught_in_order(roster.deal(chestnuts, 11), ["Umi", "Hana"])
  expect entry_for(taught, "Sora").heading.starts_with("Sora wrote G")
  expect not texts(step_by_step(taught)[each(0, 1)]).any(text => text.contains("Sora"))
}

test "a child at the aim still follows what they can, and the gain is noted" {
  taught = taught_in_order(class_42(), ["Mei", "Aoi"])
  expect gains(taught).count(gain => gain.step == 1) == 1
  expect texts(step_by_step(taught)[1])[0] == "Mei followed from G."
  expect texts(entry_for(taught, "Mei")) == ["Saw through X using G at step 2, when Aoi presented."]
}

test "a talk is a step, and a gain from it names the presentation and the partner" {
  taught = taught_with(class_42(), [:invite("Taro"), :talk("Taro")])
  entry = step_by_step(taught)[1]
  expect entry.heading
    == "Step 2: Partners talked over Taro's A (Draw and cross out), alone on the board"
  expect texts(entry) == [
    "Itsuki followed from C with Hana's help.",
    "Umi followed from C with Taro's help.",
    "Goro, Jun and Nao understood nothing close to it.",
  ]
  expect texts(entry_for(taught, "Umi"))[0]
    == "Got to A from C at step 2, in the talk about what Taro presented at step 1, with Taro as "
      + "their partner."
}

test "a second look credits no partner, and a talk about the aim gives the reason for missing it" {
  taught = taught_with(class_42(), [:invite("Mei"), :invite("Yui"), :talk("Mei")])
  expect texts(step_by_step(taught)[2])[..2]
    == ["Riku, Sora, Taro and Yui followed from D.", "Nao followed from E with Mei's help."]
  expect texts(entry_for(taught, "Yui"))
    == ["Got to G from D at step 3, in the talk about what Mei presented at step 1."]
  expect texts(entry_for(taught, "Ken"))
    .has("Didn't reach the aim: at step 3, still believed their own mistake.")
}

test "the notes name the partner that a child had in the talk, however the class sits later" {
  var taught = taught_with(class_42(), [:invite("Itsuki"), :change_partners, :talk("Itsuki")])
  if each(false, true) { taught.change_partners() }

  expect texts(step_by_step(taught)[1])[..3] == [
    "Aoi followed from A with Hana's help.",
    "Ken followed from A with Goro's help.",
    "Riku followed from A with Wataru's help.",
  ]
  expect texts(entry_for(taught, "Ken"))[0]
    == "Got to C from A at step 2, in the talk about what Itsuki presented at step 1, with Goro as "
      + "their partner."
}
