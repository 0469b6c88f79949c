import ./grouping
import ./plans

// Returns the words of each text's attempts. plans.tests has the notation.
fn texts(plan: Str, total: u8 = 2) -> Text {
  groups = grouping.multipart_texts(plans.submissions_of(plan, total))
  shown = groups.sorted_by(group => group.attempts[0]).map(group => {
    if group.is_tangled { "tangled" } else { plans.words_at(plan, group.attempts).join(" ") }
  })

  shown.join(", ")
}

// Returns the words of each sending's attempts, before any are told apart or joined.
fn as_read(plan: Str, total: u8) -> Text {
  submitted = plans.submissions_of(plan, total)
  sends = List.filled_by(submitted.size, at => send_of(submitted[at], at))
  found = read(sends, total) else return "out of order"
  shown = found.map(sending => {
    listed = plans.words_at(plan, sending.sends.map(send => send.at)).join(" ")
    if sending.stops() { "{listed} stops" } else { listed }
  })

  shown.join(", ")
}

test as_read {
  "A1 A2#", 3                   => "A1 A2# stops"
  "A1# A2 A1#", 3               => "A1# A2 A1# stops"
  "A1# A2 A1", 2                => "A1# A2 A1"
  "A1# A2 A1 A2", 2             => "A1# A2, A1 A2"
  "A1# B1 B2 A1 A2", 2          => "A1# stops, B1 B2, A1 A2"
  "A1# A2 B1# A1 B2", 2         => "A1# A2 A1, B1# B2"
  "A1# A2# A1 A2", 2            => "A1# A2# A1 A2"
  "A1# A1 A2", 2                => "A1# A1 A2"
  "A1 A2# A1 A2", 2             => "A1 A2#, A1 A2"
  "A1 A2# B1 B2 A2", 2          => "A1 A2# A2, B1 B2"
  "A1# A2# B1# A1 A2 A2", 2     => "out of order"
  "A1# T2 B1 A1 T2", 2          => "A1# T2 A1, B1 T2"
  "A1# A2# B1# A1 A2# A2 A3", 3 => "A1# A2# stops, B1# stops, A1 A2# A2 A3"
  "A1 A2# / A2", 2              => "out of order"
}

fn with_stops(plan: Str) -> Text { texts(plan) }

test with_stops {
  "A1# B1! C1#"       => "A1#, B1!, C1#"
  "A1# B1# A1#"       => "A1# A1#, B1#"
  "A1 A2 / B1#"       => "A1 A2, B1#"
  "A1 T2 B1# C1 T2"   => "A1 T2, B1#, C1 T2"
  "H1 A2 H1 B2 H1#"   => "H1 A2, H1 B2, H1#"
  "A1# A1 T2 B1 T2"   => "A1# A1 T2, B1 T2"
  "C1# H1 A2 H1 B2"   => "C1#, H1 A2, H1 B2"
  "A1 A2 B1# A1 B2"   => "tangled"
  "A1 A2 A1 B2 | B1#" => "tangled"
  "A1? B1 B2"         => "tangled"
  "A1# A1 B1 B2"      => "tangled"
  "A1 B1# A2"         => "tangled"
  "A1 A2# B1# A2"     => "tangled"
  "A1# B1 A1 A2 B2"   => "tangled"
  "A1# B1 B2 A1 B2"   => "tangled"
  "H1# A2 H1 B2"      => "tangled"
  "H1# | H1 A2 H1 B2" => "tangled"
}

fn told_apart(plan: Str) -> Text { texts(plan) }

// These are tangles.stet's other examples.
test told_apart {
  "A1 A2 A1#"         => "A1 A2, A1#"
  "A1 A2 B1 B2 A1 A2" => "A1 A2, B1 B2, A1 A2"
  "A1 A2 B1 B2 A1 B2" => "tangled"
  "A1 B1 B2"          => "tangled"
  "A1 A2 | B1"        => "tangled"
  "A1 A2 B1"          => "A1 A2, B1"
  "H1 A2 H1 B2"       => "H1 A2, H1 B2"
  "H1 A2 H1 T2 B1 T2" => "tangled"
  "A1 T2 B1 T2 | B1#" => "tangled"
  "A1# B1# A1 A2"     => "A1# A1 A2, B1#"
}

fn joined(plan: Str) -> Text { texts(plan) }

test joined {
  "A1 A2? B1 B2 A1 A2"          => "A1 A2? A1 A2, B1 B2"
  "A1# B1 B2 A1 A2"             => "A1# A1 A2, B1 B2"
  "A1# A2 A1 A2 B1 B2"          => "A1# A2 A1 A2, B1 B2"
  "A1# A2 A1 A1 A2"             => "A1# A2 A1, A1 A2"
  "A1# A2 B1# A1 A2"            => "A1# A2 A1 A2, B1#"
  "A1# A2 B1# A1 B2"            => "A1# A2 A1, B1# B2"
  "A1! A2! B1! A1 A2"           => "A1! A2! A1 A2, B1!"
  "A1! A2! B1! A1 A2! A2"       => "A1! A2! A1 A2! A2, B1!"
  "A1# T2 B1 A1 T2"             => "A1# T2 A1, B1 T2"
  "A1 A2# A1 A2# B1 B2"         => "A1 A2# A1 A2#, B1 B2"
  "A1 A2# A1 A2x A1 A2"         => "A1 A2# A1 A2x, A1 A2"
  "A1x A2 | A1 A2# / A1 A2x"    => "A1x A2, A1 A2# A1 A2x"
  "A1x A2 A1 A2x | A1#"         => "A1x A2 A1#, A1 A2x"
  "A1x A2 A1# | A1 A2x | A1 A2" => "A1x A2, A1# A1 A2x, A1 A2"
  "A1 A2 / A1#"                 => "A1 A2, A1#"
  "A1# | A1!"                   => "A1#, A1!"
  "A1 A2# | A1 A2! | A1 A2"     => "A1 A2# A1 A2! A1 A2"
  "A1 T2# A1 T2 B1 T2"          => "A1 T2# A1 T2, B1 T2"
  "A1 T2 B1 T2 | A1#"           => "A1 T2 A1#, B1 T2"
  "A1 T2# B1 T2 A1 T2"          => "tangled"
  "A1 T2# | B1 T2 A1 T2#"       => "tangled"
  "A1# | B1 B2x | A1 B2"        => "tangled"
  "A1x A2 A1 A2x A1"            => "A1x A2 A1 A2x A1"
}

fn in_threes(plan: Str) -> Text { texts(plan, total: 3) }

test in_threes {
  "A1 A2# B1 B2 B3"                     => "A1 A2#, B1 B2 B3"
  "A1? A2! B1 B2 B3"                    => "A1? A2!, B1 B2 B3"
  "A1# A2# A1 B1 B2 B3"                 => "A1# A2# A1, B1 B2 B3"
  "H1 A2# H1 B2 B3"                     => "H1 A2#, H1 B2 B3"
  "A1 A2# B1 B2 B3 A1 A2 A3"            => "A1 A2# A1 A2 A3, B1 B2 B3"
  "A1# B1 B2 B3 A1 A2#"                 => "A1# A1 A2#, B1 B2 B3"
  "A1# A2# A3 A1 A2 B1 B2 B3"           => "A1# A2# A3 A1 A2, B1 B2 B3"
  "A1# A2# A3 A1 A2# A2 A3 B1#"         => "A1# A2# A3 A1 A2# A2 A3, B1#"
  "A1# A2# A3# B1 B2# A1# A2 A3# A1 A3" => "A1# A2# A3# A1# A2 A3# A1 A3, B1 B2#"
  "A1 A2# A1 A2#"                       => "A1 A2#, A1 A2#"
  "H1 H2# A3 H1 H2 B3"                  => "tangled"
  "A1 A2# A1 A2"                        => "A1 A2# A1 A2"
  "A1 A2# A3# B1# | A1 B2 B3"           => "tangled"
  "A1 A2# B1 B2 A2 A3"                  => "tangled"
  "A1 A2# B1 B2 B3 A1 B2 B3"            => "tangled"
  "A1 B2 B3 | A1 A2# | B1 B2 B3"        => "tangled"
}
