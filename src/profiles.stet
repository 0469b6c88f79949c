// Carrier profiles, which say how each carrier writes its identifiers.
import json { Json }
import ./identifiers { Key, Notation }

// One carrier's entry in the profiles file.
data Profile {
  reply: Notation,
  receipt: Notation,
  // SMPP has this repeat the reply's identifier, so that's the default.
  receipt_parameter: Notation?,
}
  where can_agree(reply, receipt) and can_agree(reply, receipt_parameter else reply),
    "can't mix text with decimal or hex"

Profile is Json

fn can_agree(a: Notation, b: Notation) -> Bool { (a is :text) == (b is :text) }

pub type Carrier { pub readonly name: Text, pub readonly number: Int, profile: Profile }

// Reads a JSON object that has a profile under each carrier's name.
pub fn parse(source: [u8]) -> List<Carrier> {
  // No two carriers have the same number.
  claim if succeeds {
    every at, carrier in result { carrier.number == at }
  }

  var carriers = List<Carrier>()
  for name, profile in json.decode_strict<Map<Text, Profile>>(source) {
    carriers.push(Carrier { name, number: carriers.size, profile })
  }

  carriers
}

// The key of the message_id in a submit_sm_resp.
pub fn Carrier.reply_key(self, written: Str) -> Key? {
  identifiers.key(@number, @profile.reply, written)
}

// The key of the identifier after `id:` in a receipt's text.
pub fn Carrier.receipt_key(self, written: Str) -> Key? {
  identifiers.key(@number, @profile.receipt, written)
}

// The key of a receipt's receipted_message_id parameter.
pub fn Carrier.parameter_key(self, written: Str) -> Key? {
  identifiers.key(@number, @profile.receipt_parameter else @profile.reply, written)
}
