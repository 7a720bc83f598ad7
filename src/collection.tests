import ./samples { answer_on, day, doubling }

const first = answer_on(1, 0, :right)
const second = answer_on(5, 0, :right, "perro", number: 1)
const elsewhere = answer_on(3, 1, :right)

fn collection_of(answers: [Answer]) -> Collection {
  var collection = Collection(doubling)
  for answer in answers {
    if collection.is_next(answer) { _ = collection.add(answer) }
  }

  collection
}

test "each card is scheduled by its own answers, from every device" {
  collection = collection_of([first, second, elsewhere])
  expect collection.due("gato") == day(7)
  expect collection.due("perro") == day(7)
  expect collection.due("pez") is none
  expect collection.latest == second.stamp
}

test "a card's history has its own answers, in timestamp order" {
  collection = collection_of([elsewhere, first, second])
  expect collection.rows("gato").map(row => row.answer) == [first, elsewhere]
  expect collection.rows("pez").is_empty()
}

test "a repeat doesn't count again" {
  expect collection_of([first, first, second, first]) == collection_of([first, second])
}

test "an answer can't skip one from its device, or be stamped before it" {
  expect not collection_of([]).is_next(second)
  expect not collection_of([first]).is_next(answer_on(each(0, 1), 0, :right, number: 1))
  expect collection_of([first]).is_next(second)
}

test "counts pick out just the answers that are missing" {
  full = collection_of([first, second, elsewhere])
  expect full.missing_from(collection_of([]).counts()) == [first, second, elsewhere]
  expect full.missing_from(collection_of([first]).counts()) == [second, elsewhere]
  expect full.missing_from(full.counts()).is_empty()
  expect collection_of([first]).missing_from(full.counts()).is_empty()
}
