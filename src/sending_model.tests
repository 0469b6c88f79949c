// Generates texts that share a reference and are sent one after another, and compares their lines
// with what's known to have happened. No two of these texts have a segment's words in common.
import ./outline
import ./lines
import ./plans
import ./samples { bill_of, of_files }

table Letter | name_in_plan: Str {
  a          | "A"
  b          | "B"
  c          | "C"
}

table Reply  | mark: Str {
  delivered  | ""
  lost       | "x"
  rejected   | "#"
  throttled  | "!"
  unanswered | "?"
}

table Link   | mark: Str {
  same       | ""
  also_same  | ""
  connection | "/"
  file       | "|"
}

// A retry comes at once, or after the sending's last segment.
data Retry { reply: Reply, is_late: Bool }
data Segment { reply: Reply, retry: Retry?, gives_up: Bool }
data Planned { letter: Letter, link: Link, segments: (Segment, Segment, Segment, Segment) }
type Plan = List<Planned> where it.size <= 7
type Total = u8 where 2 <= it <= 4

fn Reply.is_taken(self) -> Bool { self is :delivered | :lost }

data Attempt { at: Size, number: Int, reply: Reply }
data Sending { letter: Letter, link: Link, file: Int, connection: Int, attempts: List<Attempt> }

fn attempts_of(planned: Planned, total: Total) -> List<(Int, Reply)> {
  (a, b, c, d) = planned.segments
  var sent = List<(Int, Reply)>(), late = List<(Int, Reply)>()
  for index, segment in [a, b, c, d][..total] {
    sent.push((index + 1, segment.reply))
    if segment.reply.is_taken() { continue }
    if segment.gives_up and segment.reply is not :unanswered and index + 1 < total { return sent }
    retry = segment.retry else continue

    // A first segment that's retried at once is generated as two sendings.
    if retry.is_late or index == 0 {
      late.push((index + 1, retry.reply))
    } else {
      sent.push((index + 1, retry.reply))
    }
  }

  sent + late
}

fn sendings_of(plan: Plan, total: Total) -> List<Sending> {
  var sendings = List<Sending>(), file = 0, connection = 0, at = 0
  for planned in plan {
    if planned.link is :file { file += 1 }
    if planned.link is :file | :connection { connection += 1 }
    attempts = attempts_of(planned, total).map(((number, reply)) => {
      at += 1
      Attempt { at: at - 1, number, reply }
    })

    sendings.push(Sending {
      letter: planned.letter,
      link: planned.link,
      file,
      connection,
      attempts,
    })
  }

  sendings
}

fn Sending.word(self, number: Int, reply: Reply) -> Text {
  "{@letter.name_in_plan}{number}{reply.mark}"
}

fn Sending.spelled(self) -> Text {
  "{@link.mark} {@attempts.map(each => @word(each.number, each.reply)).join(" ")} "
}

fn spelled(sendings: [Sending]) -> Text { sendings.map(each => each.spelled()).join("") }

fn Sending.has(self, number: Int) -> Bool { @attempts.any(each => each.number == number) }

fn Sending.has_accepted(self, number: Int) -> Bool {
  @attempts.any(each => each.number == number and each.reply.is_taken())
}

// What repeats nothing that the carrier took is no new sending, but the last one's own retries.
fn with_own_retries(planned: [Sending]) -> List<Sending> {
  var sendings = List<Sending>()
  for next in planned {
    last = sendings.find_last_where(each => {
      each.letter == next.letter and each.connection == next.connection
    })

    if last is some(at) and not next.attempts.any(each => sendings[at].has_accepted(each.number)) {
      sendings[at].attempts.extend(next.attempts)
    } else {
      sendings.push(next)
    }
  }

  sendings
}

fn Sending.is_accepted_in_full(self, total: Total) -> Bool {
  every number in 1..=Int(total) { @has_accepted(number) }
}

fn positions(sendings: [Sending]) -> List<Size> { List.filled_by(sendings.size, at => at) }

// The sending that the one at `at` joins, or else itself.
fn joined(sendings: [Sending], total: Total, at: Size) -> Size {
  own = sendings[at]
  if own.is_accepted_in_full(total) { return at }
  whole = positions(sendings).filter(other => {
    sendings[other].letter == own.letter and sendings[other].has(total)
  })

  whole.first_where(other => other > at and sendings[other].file == own.file)
    else whole.first_where(other => sendings[other].file != own.file)
    else at
}

// The sending whose line the one at `at` ends up in.
fn home_of(sendings: [Sending], total: Total, at: Size) -> Size {
  var path: List<Size> = [at]
  loop {
    next = joined(sendings, total, path[path.size - 1])
    if next == path.last() { return next }
    if path.find(next) is some(ring) {
      return sendings.find_where(each => {
        each.letter == sendings[at].letter and each.is_accepted_in_full(total)
      })
        else path[ring..].min()
        else panic("a ring isn't empty")
    }

    path.push(next)
  }
}

test "each sending is in the line that the rule for joining gives it" (plan: Plan, total: Total) {
  planned = sendings_of(plan, total)
  sendings = with_own_retries(planned)
  texts = positions(sendings).group_by(at => home_of(sendings, total, at)).values()
  expected =
    texts.map(text => text.flat_map(at => sendings[at].attempts.map(each => each.at)).sorted())
  found = lines.of(of_files(plans.sessions(spelled(planned), total)))
  expect found.map(line => line.group.attempts) == expected.sorted()
  expect not found.any(line => line.group.is_tangled)
}

test "texts get the lines and messages that they would with their own references" (
  plan: Plan,
  total: Total,
) {
  words = spelled(sendings_of(plan, total))
  together = of_files(plans.sessions(words, total))
  apart = of_files(plans.sessions(words, total, has_own_references: true))
  expect lines.of(together) == lines.of(apart)
  expect outline.of(together).rows == outline.of(apart).rows
}

// One of the segments that were sent, sent again after one of the sendings.
data Repeat { after: Size, sending: Size, attempt: Size, reply: Reply, link: Link }
type Repeats = List<Repeat> where it.size <= 5

fn spelled_with_repeats(sendings: [Sending], total: Total, repeats: [Repeat]) -> Text {
  var words = ""
  for at, sending in sendings {
    words.add(sending.spelled())

    // Right after a sending that stops, a segment passes for its next. That's README.md's first
    // limit.
    if not sending.has(total) { continue }
    for repeat in repeats.filter(each => each.after % sendings.size == at) {
      earlier = sendings[repeat.sending % (at + 1)]
      number = earlier.attempts[repeat.attempt % earlier.attempts.size].number
      words.add("{repeat.link.mark} {earlier.word(number, repeat.reply)} ")
    }
  }

  words
}

test "whichever segments are sent again, a delivered line has just one text's" (
  plan: Plan,
  total: Total,
  repeats: Repeats,
) {
  words = spelled_with_repeats(sendings_of(plan, total), total, repeats)
  for line in lines.of(of_files(plans.sessions(words, total))) {
    if line.fate == :sent(:delivered) {
      expect Set.of(plans.words_at(words, line.group.attempts).map(word => word[0])).size == 1
    }
  }
}

test "giving a session of sendings twice never raises the bill" (
  plan: Plan,
  total: Total,
  repeats: Repeats,
  which: Size,
  place: Size,
) {
  once = plans.sessions(spelled_with_repeats(sendings_of(plan, total), total, repeats), total)
  again = once[which % once.size]
  var beside = copy once, inside = copy once
  beside.insert(place % (once.size + 1), again)
  inside[which % once.size].extend(again)
  expect bill_of(beside) <= bill_of(once) and bill_of(inside) <= bill_of(once)
}
