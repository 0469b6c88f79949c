// The customers file, which says whose each sender is.
import json

pub type Customers {
  pub readonly senders: Map<Text, List<Text>>,  // This is the file, as it was written.
  owners: Map<Text, Text>,                      // This has each sender's customer.
}
  claim every name, own in @senders {
    every sender in own { @owners.get(sender) == name }
  }

  claim every sender, name in @owners { @senders.get(name) is some(own) and own.has(sender) }

pub type Mistake = bad_name(Text) | shared_sender(sender: Text, first: Text, second: Text)

pub fn Mistake.message(self) -> Text {
  match self {
    :bad_name(name) =>
      "\"{name}\" can't be a customer's name, which has only lowercase letters, digits and hyphens"
    :shared_sender(sender, first, second) =>
      "the sender \"{sender}\" belongs to both {first} and {second}"
  }
}

const name_bytes = ascii_set_where(c => c is 'a'..='z' | '0'..='9' | '-')

// Reads a JSON object that has a list of senders under each customer's name.
pub fn parse(source: [u8]) -> Customers {
  senders = json.decode_strict<Map<Text, List<Text>>>(source)
  var owners = Map<Text, Text>()
  for name, own in senders {
    if name.is_empty() or not name.bytes.all(c => name_bytes.has(c)) { fail Mistake.bad_name(name) }
    for sender in own {
      owner = owners.get_or_insert(sender, name)
      if owner != name { fail Mistake.shared_sender(sender, owner, name) }
    }
  }

  Customers { senders, owners }
}

pub fn Customers.names(self) -> List<Text> { @senders.keys().sorted() }

// Whose texts are counted together.
pub type Owner = customer(name: Text) | nobody(sender: Text)

pub fn Customers.owner_of(self, sender: Str) -> Owner {
  // A sender is a customer's just when the file lists it under that customer.
  claim every name, own in @senders { (result == :customer(name)) == own.has(sender) }
  claim match result {
    :customer(name) => @senders.has(name)
    :nobody(unlisted) => unlisted == sender
  }

  if @owners.get(sender) is some(name) { :customer(name) } else { :nobody(sender) }
}
