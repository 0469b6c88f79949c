// Reads session files, and gathers the submissions, replies and receipts that are in them.
import cursor
import ./connection { Connection }
import ./fields { Fields, latin1 }
import ./frames { Frame }
import ./identifiers { Key }
import ./matching
import ./parts { InvalidPart }
import ./profiles { Carrier }
import ./receipts { Receipt }
import ./recording
import ./submissions { Answer, Content, Place, Submission, throttled_status }

type Command =
  | bind
  | unbind_reply
  | submit
  | submit_reply
  | submit_multi
  | deliver
  | data_message
  | delivery_reply
  | generic_nack
  | irrelevant
  | unknown

table command_of(id: u32) -> Command {
  0x01 or 0x02 or 0x09       => :bind
  0x04                       => :submit
  0x05                       => :deliver
  0x21                       => :submit_multi
  0x0103                     => :data_message
  0x8000_0000                => :generic_nack
  0x8000_0004                => :submit_reply
  0x8000_0005 or 0x8000_0103 => :delivery_reply
  0x8000_0006                => :unbind_reply
  0x03 or 0x06..=0x08 or 0x0b or 0x15 or 0x0102 => :irrelevant
  0x8000_0001..=0x8000_0003 or 0x8000_0007..=0x8000_0009 => :irrelevant
  0x8000_0015 or 0x8000_0021 => :irrelevant
  0x0001_0200..=0x0001_02ff or 0x8001_0200..=0x8001_02ff => :irrelevant  // These are for vendors.
  else                       => :unknown
}

pub data File { name: Text, carrier: Carrier }
pub data StrayReply { place: Place, sequence: u32, answer: Answer }
pub data Problem { place: Place, message: Text }

pub data Traffic {
  files: List<File> = [],
  submissions: List<Submission> = [],  // Those of one connection are together, and in order.
  receipts: List<Receipt> = [],
  stray_replies: List<StrayReply> = [],
  problems: List<Problem> = [],
  closed_connections: Int = 0,
}

// The number of the carrier that was named for the file.
pub spec fn carrier_of(files: [File], place: Place) -> Int? {
  files.get(place.file)?.carrier.number
}

spec fn is_filed(files: [File], submission: Submission) -> Bool {
  carrier_of(files, submission.place) is some(carrier)
    and (submission.content is none or submission.content?.carrier == carrier)
    and every key in submission.keys { key.carrier == carrier }
}

// What the report relies on. All that was read is marked with its own file's carrier, and only a
// submission that may have been accepted has an identifier.
pub spec fn Traffic.is_sound(self) -> Bool {
  (every submission in @submissions {
    is_filed(@files, submission) and submission.has_earned_keys()
  })
    and every receipt in @receipts {
      carrier_of(@files, receipt.place) is some(carrier)
        and every key in receipt.keys { key.carrier == carrier }
    }
}

// A receipt never fits another carrier's submission.
pub proof fn receipts_keep_to_their_carrier(seen: Traffic) {
  require seen.is_sound()
  claim every receipt in seen.receipts {
    every at, submission in seen.submissions {
      if matching.fits(seen.submissions, at, receipt.keys) {
        carrier_of(seen.files, receipt.place) == carrier_of(seen.files, submission.place)
      }
    }
  }
}

// The connection that's being read. The carrier numbers its own requests, apart from ours.
type Session { connection: Connection = Connection(), carrier_requests: Set<u32> = Set() }

// The PDU at `at` has the submission's sequence number, and is on the same connection.
spec fn can_answer(bytes: [u8], at: Int, submission: Submission) -> Bool {
  recording.is_whole(bytes, at)
    and recording.sequence_at(bytes, at) == submission.sequence
    and recording.stays_connected(bytes, submission.place.offset, at)
}

// A submit_sm_resp gives any of these answers, and a generic_nack only a refusal.
spec fn gives_answer(bytes: [u8], at: Int, answer: Answer) -> Bool {
  command = recording.command_at(bytes, at)
  status = recording.status_at(bytes, at)
  is_reply = command == 0x8000_0004 or command == 0x8000_0000
  match answer {
    :accepted(_) => command == 0x8000_0004 and status == 0
    :throttled => is_reply and status == 0x58
    :rejected(code) => is_reply and status == code and status != 0x58
    :unanswered | :contested => false
  }
}

spec fn gives_key(bytes: [u8], at: Int, carrier: Carrier, key: Key) -> Bool {
  recording.is_whole(bytes, at)
    and recording.command_at(bytes, at) == 0x8000_0004
    and recording.status_at(bytes, at) == 0
    and carrier.reply_key(identifier_in(bytes[at + 16..at + recording.length_at(bytes, at)])) == key
}

// The submission's answer, and each of its identifiers, came in a reply on its own connection.
spec fn has_own_replies(bytes: [u8], carrier: Carrier, submission: Submission) -> Bool {
  (submission.answer is :unanswered | :contested or any at in 0..bytes.size {
    can_answer(bytes, at, submission) and gives_answer(bytes, at, submission.answer)
  })
    and every key in submission.keys {
      any at in 0..bytes.size {
        can_answer(bytes, at, submission) and gives_key(bytes, at, carrier, key)
      }
    }
}

pub fn Traffic.add_file(edit self, name: Str, carrier: Carrier, bytes: [u8]) {
  // Sequence numbers never match across connections. This file changes no other's submissions, and
  // each of its own is answered only from its own connection.
  claim (old @submissions).is_prefix_of(@submissions)
  claim every at in (old @submissions).size..@submissions.size {
    @submissions[at].place.file == (old @files).size
      and has_own_replies(bytes, carrier, @submissions[at])
  }

  claim @files == old @files + [File { name, carrier }]
  claim if (old self).is_sound() { @is_sound() }

  file = @files.size
  @files.push(File { name, carrier })
  var session = Session {}, offset = 0
  while offset < bytes.size {
    invariant (old @submissions).is_prefix_of(@submissions)
    invariant every at in (old @submissions).size..@submissions.size {
      @submissions[at].place.file == file and has_own_replies(bytes, carrier, @submissions[at])
    }

    invariant every open in session.connection.submissions {
      open.place.file == file
        and recording.stays_connected(bytes, open.place.offset, offset)
        and has_own_replies(bytes, carrier, open)
    }

    invariant @files == old @files + [File { name, carrier }]
    invariant if (old self).is_sound() { @is_sound() }
    invariant every open in session.connection.submissions { is_filed(@files, open) }

    place = Place { file, offset }
    frame = frames.first(bytes[offset..]) catch fault {
      @note(place, fault.message)
      break
    }

    prove frames.is_at(frame, bytes, offset)
    @add_frame(edit session, carrier, place, frame) catch _ {
      @note(place, "this PDU ends inside one of its fields")
    }

    prove every open in session.connection.submissions {
      recording.stays_connected(bytes, open.place.offset, offset + frame.size)
    } by {
      recording.connection_goes_on(bytes, open.place.offset, offset)
    }

    offset += frame.size
  }

  @close(edit session)
}

fn Traffic.add_frame(
  edit self,
  edit session: Session,
  carrier: Carrier,
  place: Place,
  frame: Frame,
) {
  match command_of(frame.command) {
    // A file may go on after a reconnection, where the sequence numbers start again.
    :bind | :unbind_reply => @close(edit session)
    :submit => @add_submission(edit session, carrier, place, frame)
    :submit_reply => @add_reply(edit session, carrier, place, frame.sequence, answer_in(frame))
    :generic_nack => {
      // Either side may send this, so it only refuses a submission if it can't be our own.
      if not session.carrier_requests.swap_remove(frame.sequence) {
        @add_reply(edit session, carrier, place, frame.sequence, refusal(frame.status))
      }
    }
    :deliver => {
      session.carrier_requests.add(frame.sequence)
      message = fields.of_short_message(frame.body)
      if receipts.is_receipt(message) { @receipts.push(receipts.read(message, carrier, place)) }
    }
    :data_message => {
      message = fields.of_data_message(frame.body)
      if receipts.is_receipt(message) {
        session.carrier_requests.add(frame.sequence)
        @receipts.push(receipts.read(message, carrier, place))
      } else {
        @note(place, "a text in a data_sm isn't followed")
      }
    }
    :delivery_reply => _ = session.carrier_requests.swap_remove(frame.sequence)
    :submit_multi => @note(place, "a text in a submit_multi isn't followed")
    :irrelevant => {}
    :unknown => @note(place, "0x{Int(frame.command).hex(8)} isn't an SMPP 3.4 command")
  }
}

// A damaged submission still takes its reply, and the identifier in it.
fn Traffic.add_submission(
  edit self,
  edit session: Session,
  carrier: Carrier,
  place: Place,
  frame: Frame,
) {
  content: Content? = content_of(fields.of_short_message(frame.body), carrier) catch e {
    @note(place, match e {
      cursor.Error(_) => "this submit_sm ends inside one of its fields"
      InvalidPart(_) => "this submit_sm's segment numbers make no sense"
    })

    none
  }

  session.connection.submit(Submission {
    place,
    connection: @closed_connections,
    sequence: frame.sequence,
    content,
  })
}

fn content_of(message: Fields, carrier: Carrier) -> Content {
  Content {
    carrier: carrier.number,
    sender: latin1(message.source),
    recipient: latin1(message.destination),
    part: parts.of(message),
    user_data: message.user_data,
  }
}

fn answer_in(reply: Frame) -> Answer {
  if reply.status == 0 { :accepted(identifier_in(reply.body)) } else { refusal(reply.status) }
}

fn identifier_in(body: [u8]) -> Text { latin1(body.cut(0).0.trim()) }

fn refusal(status: u32) -> Answer {
  if status == throttled_status { :throttled } else { :rejected(status) }
}

fn Traffic.add_reply(
  edit self,
  edit session: Session,
  carrier: Carrier,
  place: Place,
  sequence: u32,
  answer: Answer,
) {
  key = if answer is :accepted(id) { carrier.reply_key(id) } else { none }
  if answer is :accepted(_) and key is none {
    @note(place, "this reply's identifier isn't in the notation that the profile gives")
  }

  if session.connection.reply(sequence, answer, key) { return }
  @stray_replies.push(StrayReply { place, sequence, answer })

  // The reply shows that a submission from before the capture has this identifier, so a receipt
  // that quotes it mustn't be credited to another.
  if key is some(given) and not session.connection.was_given(sequence, given) {
    @submissions.push(Submission {
      place,
      connection: @closed_connections,
      sequence,
      content: none,
      answer,
      keys: [given],
    })
  }
}

fn Traffic.close(edit self, edit session: Session) {
  ended = replace(edit session, Session {})
  @submissions.append(ended.connection.close())
  @closed_connections += 1
}

fn Traffic.note(edit self, place: Place, message: Str) {
  @problems.push(Problem { place, message })
}
