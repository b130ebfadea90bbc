import ./setter { set_puzzle }

fn answer_rightly(edit book: Journal, number: MirageNumber) {
  mirage = set_puzzle(number)
  book.open(number).answer(mirage, mirage.truth)
}

test "answered mirages are counted and passed over, but one that's only begun isn't" {
  var book = Journal {}
  for number in [1, 3, 300] { answer_rightly(edit book, number) }
  book.open(2).look(9)
  expect book.stars() == 6
  expect book.first_unanswered(:noon) == 4 and book.first_unanswered(:dusk) == 2
  expect book.next_after(2) == 4 and book.next_after(299) == 2
}
