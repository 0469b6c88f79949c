import ./plans
import ./samples { of_files, of_pdus }
import ./wire { segment, submit }

// Returns the words of each group's attempts. plans.tests has the notation.
fn grouped(plan: Str, total: u8 = 2) -> Text {
  shown = group(plans.submissions_of(plan, total)).map(each => {
    listed = plans.words_at(plan, each.attempts).join(" ")
    if each.is_tangled { "tangled {listed}" } else { listed }
  })

  shown.join(", ")
}

// In the last two, the texts have a segment's words in common, as they may if they share a
// template.
test grouped {
  "A1 A2"           => "A1 A2"
  "A2 A1"           => "A2 A1"
  "A2 / A1"         => "A2 A1"
  "A1"              => "A1"
  "A1! A2!"         => ""
  "A1! A2 A1"       => "A2 A1"
  "A1 A2! / A2"     => "A1 A2"
  "A1 A2? / A2"     => "A1 A2? A2"
  "A1 A2 A2"        => "A1 A2 A2"
  "A1 A2 A1 A2"     => "A1 A2, A1 A2"
  "A1 A2 B1 B2"     => "A1 A2, B1 B2"
  "A1 A2 / B1 B2"   => "A1 A2, B1 B2"
  "A1 A2 B1"        => "A1 A2, B1"
  "A1 A2! B1 B2 A2" => "A1 A2, B1 B2"
  "A1 A2! B1! B2"   => "A1, B2"
  "A1 B1 A2 B2"     => "tangled A1 B1 A2 B2"
  "A1 A2! B1 A2"    => "tangled A1 B1 A2"
  "A1 B1! B2"       => "tangled A1 B2"
  "A1 B2 / A2 B1"   => "tangled A1 B2 A2 B1"
  "A1 B2 / B1"      => "tangled A1 B2 B1"
  "A1! A2 A1 B1 B2" => "A2 A1, B1 B2"
  "A1 A2# B1 B2 A2" => "A1 A2# A2, B1 B2"
  "A1 A2? B1 B2 A2" => "A1 A2? A2, B1 B2"
  "B1 A2 / A1 A2!"  => "tangled B1 A2 A1"
  "A1 A2 A1"        => "A1 A2 A1"
  "A1 A2 A1#"       => "A1 A2, A1#"
  "A1 A2 B1 B2 A1"  => "tangled A1 A2 B1 B2 A1"
  "A1 A2 B1 B2 A1!" => "A1 A2, B1 B2"
  "A1 A2 B1 A2"     => "A1 A2, B1 A2"
  "A1 A2 A1 B2"     => "A1 A2, A1 B2"
}

fn grouped_in_threes(plan: Str) -> Text { grouped(plan, total: 3) }

test grouped_in_threes {
  "A1 A2 A3 B1 B2 B3"     => "A1 A2 A3, B1 B2 B3"
  "A1 A2! A3 B1 B2 B3 A2" => "A1 A3 A2, B1 B2 B3"
  "A1 A2 A3! B1 B2 A3"    => "tangled A1 A2 B1 B2 A3"
  "A1 A2 / B1 B2 B3"      => "tangled A1 A2 B1 B2 B3"
}

type Link = Int where 0 <= it <= 2
type Refusal = throttled | rejected | unanswered
data Retry { link: Link, is_late: Bool }
type Attempts = accepted(Link) | resent(Link, Retry) | refused(Link, Refusal, Retry?)
type Texts = List<(Attempts, Attempts, Attempts)> where it.size <= 4

// The texts are sent one after another. A late retry waits until they all have been.
fn plan_for(texts: Texts) -> Text {
  var links: List<Text> = ["", "", ""], late: List<Text> = ["", "", ""]
  for at, (first, second, third) in texts {
    for index, attempts in [first, second, third] {
      word = "{"ABCD"[at..at + 1]}{index + 1}"
      (link, mark, retry): (Link, Str, Retry?) = match attempts {
        :accepted(on) => (on, "", none)
        :resent(on, next) => (on, "", next)
        :refused(on, refusal, next) => (on, ["!", "#", "?"][Int(refusal)], next)
      }

      links[link].add("{word}{mark} ")
      again = retry else continue
      if again.is_late { late[again.link].add("{word} ") } else { links[again.link].add("{word} ") }
    }
  }

  [0, 1, 2].map(link => links[link] + late[link]).join("/ ")
}

test "segments of two texts are only ever together in a tangled group" (texts: Texts) {
  for shown in grouped_in_threes(plan_for(texts)).split(',') {
    letters = Set.of(shown.words().map(word => word[0]))
    expect letters.size <= 1 or shown.contains("tangled")
  }
}

type Total = u8 where 2 <= it <= 3
type WholeTexts = List<Link> where 1 <= it.size <= 3
data Repeat { text: Size, segment: Size, link: Link }

test "whichever segments are sent again, each group is one whole text or is tangled" (
  total: Total,
  texts: WholeTexts,
  repeats: List<Repeat>,
) {
  var links: List<Text> = ["", "", ""]
  for at, link in texts {
    for number in 1..=total { links[link].add("{"ABC"[at..at + 1]}{number} ") }
  }

  for repeat in repeats {
    at = repeat.text % texts.size
    links[repeat.link].add("{"ABC"[at..at + 1]}{repeat.segment % total + 1} ")
  }

  for shown in grouped(links.join("/ "), total).split(',') {
    if shown.contains("tangled") {
      expect texts.size > 1
    } else {
      expect Set.of(shown.words().map(word => word[0])).size == 1
      expect Set.of(shown.words().map(word => word[1])).size == total
    }
  }
}

test "texts that are each sent in order on one connection are told apart" (links: List<Link>) {
  texts = links.first_items(4).map(link => {
    sent = Attempts.accepted(link)
    (sent, sent, sent)
  })

  shown = grouped_in_threes(plan_for(texts))
  expect not shown.contains("tangled")
  for letter in "ABCD"[..texts.size].chars {
    expect shown.contains("{letter}1 {letter}2 {letter}3")
  }
}

test "segments of different texts aren't put together" {
  other = each(
    segment(2, 2, 2, reference: 10),
    segment(2, 2, 2, to: "234"),
    segment(2, 2, 2, sender: "SHOP"),
    segment(2, 2, 3),
    wire.long_segment(2, 2, 2),
  )
  expect group(of_pdus([segment(1, 1, 2), other]).submissions).size == 2
}

test "texts that aren't multipart stay apart, even if they're alike" {
  one = each(submit(1), segment(1, 1, 1))
  expect group(of_files([one, one]).submissions).map(each => each.attempts) == [[0], [1]]
}
