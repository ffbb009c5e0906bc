const limit = 65_536  // the 64 KB that README.md promises

// A letter that takes up this much of an outbox, with its newline.
fn letter(kind: Kind, size: Size) -> Letter {
  Letter { to: "ann", text: "x".repeat(size - 1), kind }
}

fn outbox_with(kind: Kind, size: Size) -> Outbox {
  var outbox = Outbox()
  outbox.add(letter(kind, size))
  outbox
}

test "talk is dropped once its text wouldn't fit, whatever fills the outbox" {
  var outbox = outbox_with(each(Kind.all), limit - 10)
  outbox.add(letter(:talk, 12))
  expect outbox.size() == limit - 10
  outbox.add(letter(:talk, 11))
  expect outbox.size() == limit + 1 and not outbox.is_too_far_behind()
}

test "answers can put a guest too far behind, but only until they're taken" {
  var outbox = outbox_with(:talk, each(1, limit))
  outbox.add(letter(each(Kind.news, Kind.answer), limit - 1))
  outbox.add(letter(:answer, 1))
  expect not outbox.is_too_far_behind()
  outbox.add(letter(:answer, 1))
  expect outbox.is_too_far_behind()

  expect not outbox.take_all().is_last
  expect not outbox.is_too_far_behind()
}

test "only news counts toward cutting a guest off, and that's for good" {
  var outbox = outbox_with(each(Kind.talk, Kind.answer), limit)
  outbox.add(letter(:news, limit))
  expect not outbox.is_last
  outbox.add(letter(:news, 2))
  expect outbox.take_all().text().ends_with("x\nYou fell too far behind.\n")

  outbox.add(letter(each(Kind.all), 2))
  expect outbox.is_last and outbox.is_too_far_behind() and outbox.text() == ""
}
