import ./catalog
import ./problems/division { origami }
import ./problems/subtraction { persimmons }

test "every child's notebook comes up once, and every idea is in one" (class_number: Int) {
  dealt = deal(catalog.problems[each(0..catalog.problems.size)], class_number)
  expect dealt.pile.sorted() == seats
  expect Idea.all.all(idea => seats.any(seat => dealt.idea_of(seat) == idea))
}

test "a child takes a minute more or less than usual, or one more panel, or neither" {
  for method in catalog.problems[each(0..catalog.problems.size)].methods {
    extras = manners.map(manner => {
      written = notebook(method, manner)
      (written.minutes - method.minutes, written.panels - method.panels)
    })

    expect Set.of(extras) == Set.of([(0, 0), (-1, 0), (1, 0), (0, 1)])
  }
}

test "a class number gives the same class again, and the next one gives another" {
  first = deal(persimmons, 7)
  expect deal(persimmons, 7) == first
  expect deal(persimmons, 8).notebooks != first.notebooks
  expect deal(persimmons, 8).pile != first.pile
}

test "a class's notebooks come up in another order for another problem" {
  expect deal(persimmons, 7).pile != deal(origami, 7).pile
}

test "no two children share a name" { expect Set.of(seats.map(seat => name(seat))).size == 16 }
