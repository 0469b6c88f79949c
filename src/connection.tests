import ./submissions { Place }

fn Connection.send(edit self, sequence: u32) {
  @submit(Submission {
    place: Place { file: 0, offset: 0 },
    connection: 0,
    sequence,
    content: none,
  })
}

fn Connection.accept(edit self, sequence: u32, id: Str) -> Bool {
  @reply(sequence, :accepted(id), Key { carrier: 0, spelling: id })
}

fn Connection.answers(self) -> List<Answer> { @submissions.map(each => each.answer) }

test "replies may come in any order, or never" {
  var connection = Connection()
  for sequence in [1, 2, 3] { connection.send(u32(sequence)) }
  expect connection.accept(3, "c") and connection.reply(1, :throttled, none)
  expect connection.answers() == [:throttled, :unanswered, :accepted("c")]
}

test "a reply that nothing awaits is refused" {
  var connection = Connection()
  expect not connection.accept(1, "a")
  connection.send(1)
  expect connection.accept(1, "b") and not connection.accept(1, "c")
  expect connection.answers() == [:accepted("b")]
}

test "a sequence number can be used again once it's answered" {
  var connection = Connection()
  for id in ["a", "b"] {
    connection.send(7)
    expect connection.accept(7, id)
  }

  expect connection.answers() == [:accepted("a"), :accepted("b")]
}

test "a number that's used twice at once is contested until both are answered" {
  var connection = Connection()
  connection.send(7)
  connection.send(7)
  expect connection.accept(7, "a") and connection.accept(7, "b")
  connection.send(7)
  expect connection.accept(7, "c")
  expect connection.answers() == [:contested, :contested, :accepted("c")]
  expect connection.submissions.map(each => each.keys.size) == [2, 2, 1]
}
