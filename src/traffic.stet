// Reads session files, and gathers the submissions, replies and receipts that are in them.
part traffic_rules

import cursor
import ./connection { Connection }
import ./copies
import ./fields { Fields, identifier_in, latin1 }
import ./frames { Frame }
import ./identifiers { Key }
import ./matching
import ./parts { InvalidPart }
import ./profiles { Carrier }
import ./receipts { Receipt }
import ./recording
import ./requests { Requests }
import ./submissions { Answer, Content, Place, Submission, texts_at, throttled_status }

type Command =
  | bind
  | bind_reply
  | unbind_reply
  | submit
  | submit_reply
  | submit_multi
  | deliver
  | data_message
  | other_text_reply
  | generic_nack
  | other_request
  | other_reply
  | unknown

table command_of(id: u32) -> Command {
  0x01 or 0x02 or 0x09                      => :bind
  0x04                                      => :submit
  0x05                                      => :deliver
  0x21                                      => :submit_multi
  0x0103                                    => :data_message
  0x8000_0000                               => :generic_nack
  0x8000_0004                               => :submit_reply
  0x8000_0021 or 0x8000_0103                => :other_text_reply
  0x8000_0006                               => :unbind_reply
  0x8000_0001 or 0x8000_0002 or 0x8000_0009 => :bind_reply
  0x03 or 0x06..=0x08 or 0x0b or 0x15 or 0x0102 => :other_request
  0x8000_0003 or 0x8000_0005 or 0x8000_0007 or 0x8000_0008 or 0x8000_0015 => :other_reply
  0x0001_0200..=0x0001_02ff                 => :other_request  // These two ranges are for vendors.
  0x8001_0200..=0x8001_02ff                 => :other_reply
  else                                      => :unknown
}

pub data File { name: Text, carrier: Carrier }
pub data StrayReply { place: Place, sequence: u32, answer: Answer }
pub data Problem { place: Place, message: Text }

pub data Traffic {
  files: List<File> = [],
  submissions: List<Submission> = [],  // Those of one connection are together, and in order.
  receipts: List<Receipt> = [],
  stray_replies: List<StrayReply> = [],
  problems: List<Problem> = [],
  closed_connections: Int = 0,
}

// The number of the carrier that was named for the file.
pub spec fn carrier_of(files: [File], place: Place) -> Int? {
  files.get(place.file)?.carrier.number
}

spec fn is_filed(files: [File], submission: Submission) -> Bool {
  carrier_of(files, submission.place) is some(carrier)
    and (submission.content is none or submission.content?.carrier == carrier)
    and every key in submission.keys { key.carrier == carrier }
}

// What the report relies on. All that was read is marked with its own file's carrier, and only a
// submission that may have been accepted has an identifier.
pub spec fn Traffic.is_sound(self) -> Bool {
  (every submission in @submissions {
    is_filed(@files, submission) and submission.has_earned_keys()
  })
    and every receipt in @receipts {
      carrier_of(@files, receipt.place) is some(carrier)
        and every key in receipt.keys { key.carrier == carrier }
    }
}

// A receipt never fits another carrier's submission.
pub proof fn receipts_keep_to_their_carrier(seen: Traffic) {
  require seen.is_sound()
  claim every receipt in seen.receipts {
    every at, submission in seen.submissions {
      if matching.fits(seen.submissions, at, receipt.keys) {
        carrier_of(seen.files, receipt.place) == carrier_of(seen.files, submission.place)
      }
    }
  }
}

// The connection that's being read.
type Session { connection: Connection = Connection(), requests: Requests = Requests() }

pub fn Traffic.add_file(edit self, name: Str, carrier: Carrier, bytes: [u8]) {
  claim @files == old @files + [File { name, carrier }]
  claim (old @submissions).is_prefix_of(@submissions)
  claim (old @receipts).is_prefix_of(@receipts) and (old @problems).is_prefix_of(@problems)
  claim if (old self).is_sound() { @is_sound() }

  // Sequence numbers never match across connections. This file changes no other's submissions, and
  // each of its own is answered only from its own connection.
  claim every at in (old @submissions).size..@submissions.size {
    @submissions[at].place.file == (old @files).size
      and has_own_replies(bytes, carrier, @submissions[at])
  }

  // No PDU disappears or is read twice, and nothing is made up.
  claim every offset: Size {
    spec place = Place { file: (old @files).size, offset }
    spec before = tally(old self, [], place)
    spec after = tally(self, [], place)
    if recording.leads_to_pdu(bytes, 0, offset) {
      accounts_for(
        recording.command_at(bytes, offset),
        recording.body_at(bytes, offset),
        before,
        after,
      )
    } else {
      after.texts == before.texts and after.receipts == before.receipts
    }
  }

  claim if recording.end_of_pdus(bytes, 0) < bytes.size { @problems.size > (old @problems).size }

  file = @files.size
  @files.push(File { name, carrier })
  var session = Session {}, offset = 0
  while offset < bytes.size {
    invariant @files == old @files + [File { name, carrier }]
    invariant (old @submissions).is_prefix_of(@submissions)
    invariant (old @receipts).is_prefix_of(@receipts) and (old @problems).is_prefix_of(@problems)
    invariant if (old self).is_sound() { @is_sound() }
    invariant every at in (old @submissions).size..@submissions.size {
      @submissions[at].place.file == file and has_own_replies(bytes, carrier, @submissions[at])
    }

    invariant every open in session.connection.submissions {
      is_open(bytes, carrier, file, offset, open) and is_filed(@files, open)
    }

    invariant recording.end_of_pdus(bytes, offset) == recording.end_of_pdus(bytes, 0)
    invariant every at in offset..bytes.size {
      recording.leads_to_pdu(bytes, 0, at) == recording.leads_to_pdu(bytes, offset, at)
    }

    invariant every at: Size {
      spec before = tally(old self, [], Place { file, offset: at })
      spec after = tally(self, session.connection.submissions, Place { file, offset: at })
      if at < offset and recording.leads_to_pdu(bytes, 0, at) {
        accounts_for(recording.command_at(bytes, at), recording.body_at(bytes, at), before, after)
      } else {
        after == before
      }
    }

    place = Place { file, offset }
    frame = frames.first(bytes[offset..]) catch fault {
      @note(place, fault.message)
      break
    }

    @add_frame(edit session, carrier, place, frame, proof_only(bytes))
    offset += frame.size
  }

  @close(edit session)
}

// Call this once all the files are in. It sets each copy aside, and then sorts all of the problems
// by file and position. Like a damaged submit_sm, a copy becomes a problem and keeps its
// identifier, so a receipt that quotes that fits two submissions.
pub fn Traffic.finish(edit self) {
  claim if (old self).is_sound() { @is_sound() }
  claim @files == old @files and @receipts == old @receipts and @stray_replies == old @stray_replies

  // Each copy loses its content, and no other submission changes.
  claim @submissions.size == (old @submissions).size
  claim every at, before in old @submissions {
    @submissions[at]
      == if copies.is_copy(old @submissions, at) {
        Submission { ..before, content: none }
      } else {
        before
      }
  }

  // Each copy is listed, and no other problem is lost.
  claim every at, before in old @submissions {
    if copies.is_copy(old @submissions, at) {
      any problem in @problems { problem.place == before.place }
    }
  }

  claim every problem in old @problems { @problems.has(problem) }

  found = copies.find(@submissions)
  for at, first in found {
    invariant every one, before in old @submissions {
      @submissions[one].content
        == if found.has(one) and not _rest.has(one) { none } else { before.content }
    }

    invariant every done, _ in found {
      _rest.has(done)
        or any problem in @problems { problem.place == (old @submissions)[done].place }
    }

    original = @submissions[first].place
    source = "{@files[original.file].name}@{original.offset}"
    @note(@submissions[at].place, "this submit_sm looks like a copy of the one at {source}")
    @submissions[at].content = none
  }

  @problems.sort_by(problem => (problem.place.file, problem.place.offset))
}

// `bytes` is the whole file.
fn Traffic.add_frame(
  edit self,
  edit session: Session,
  carrier: Carrier,
  place: Place,
  frame: Frame,
  bytes: ProofOnly<[u8]>,
) {
  proved require frames.is_at(frame, bytes, place.offset)
  proved require carrier_of(@files, place) == carrier.number
  proved require every open in session.connection.submissions {
    is_open(bytes, carrier, place.file, place.offset, open) and is_filed(@files, open)
  }

  claim @files == old @files
  claim (old @submissions).is_prefix_of(@submissions)
  claim (old @receipts).is_prefix_of(@receipts) and (old @problems).is_prefix_of(@problems)
  claim if (old self).is_sound() { @is_sound() }
  claim every at in (old @submissions).size..@submissions.size {
    @submissions[at].place.file == place.file and has_own_replies(bytes, carrier, @submissions[at])
  }

  claim every open in session.connection.submissions {
    is_open(bytes, carrier, place.file, place.offset + frame.size, open) and is_filed(@files, open)
  }

  claim accounts_for(
    frame.command,
    frame.body,
    tally(old self, (old session).connection.submissions, place),
    tally(self, session.connection.submissions, place),
  )
  claim every other: Place {
    other == place
      or tally(self, session.connection.submissions, other)
        == tally(old self, (old session).connection.submissions, other)
  }

  @dispatch(edit session, carrier, place, frame) catch _ {
    @note(place, "this PDU ends inside one of its fields")
  }

  prove every open in session.connection.submissions { has_own_replies(bytes, carrier, open) } by {
    cases command_of(frame.command)
  }

  prove every at in (old @submissions).size..@submissions.size {
    has_own_replies(bytes, carrier, @submissions[at])
  } by {
    cases command_of(frame.command)
  }

  prove every open in session.connection.submissions {
    recording.stays_connected(bytes, open.place.offset, place.offset + frame.size)
  } by {
    recording.connection_goes_on(bytes, open.place.offset, place.offset)
  }
}

fn Traffic.dispatch(
  edit self,
  edit session: Session,
  carrier: Carrier,
  place: Place,
  frame: Frame,
) {
  command = command_of(frame.command)
  if command is :deliver | :data_message | :submit_multi | :other_request | :unknown {
    session.requests.add(frame.sequence)
  }

  match command {
    // A file may go on after a reconnection, where the sequence numbers start again.
    :bind | :unbind_reply => @close(edit session)
    :submit => @add_submission(edit session, carrier, place, frame)
    :submit_reply =>
      @add_reply(edit session, carrier, place, frame.sequence, answer_in(frame), is_nack: false)
    :generic_nack => {
      // Either side may send this, so it only refuses a submission if it can be for nothing else.
      if not session.requests.reply(frame.sequence) {
        @add_reply(
          edit session,
          carrier,
          place,
          frame.sequence,
          refusal(frame.status),
          is_nack: true,
        )
      }
    }
    :deliver => {
      message = fields.of_short_message(frame.body)
      if receipts.is_receipt(message) {
        @receipts.push(receipts.read(message, carrier, place))
      } else if receipts.reads_like_one(message) {
        // Somebody could have typed it on a phone, so it can't be credited.
        @note(place, "this deliver_sm reads like a receipt, but isn't marked as one")
      }
    }
    :data_message => {
      message = fields.of_data_message(frame.body)
      if receipts.is_marked(message) {
        session.requests.mark_as_receipt(frame.sequence)
        @receipts.push(receipts.read(message, carrier, place))
      } else {
        @note(place, "a text in a data_sm isn't followed")
      }
    }
    :other_text_reply => {
      is_ours = session.requests.awaits_only_us(frame.sequence)
      _ = session.requests.reply(frame.sequence)
      if not is_ours {
        @add_unread(carrier, place, frame.sequence, answer_in(frame))
      }
    }
    :other_reply => _ = session.requests.reply(frame.sequence)
    :submit_multi => @note(place, "a text in a submit_multi isn't followed")
    :bind_reply | :other_request => {}
    :unknown => @note(place, "0x{Int(frame.command).hex(8)} isn't an SMPP 3.4 command")
  }
}

// A damaged submission still takes its reply, and the identifier in it.
fn Traffic.add_submission(
  edit self,
  edit session: Session,
  carrier: Carrier,
  place: Place,
  frame: Frame,
) {
  content: Content? = content_of(fields.of_short_message(frame.body), carrier) catch e {
    @note(place, match e {
      cursor.Error(_) => "this submit_sm ends inside one of its fields"
      InvalidPart(_) => "this submit_sm's segment numbers make no sense"
    })

    none
  }

  session.connection.submit(Submission {
    place,
    connection: @closed_connections,
    sequence: frame.sequence,
    content,
  })
}

fn content_of(message: Fields, carrier: Carrier) -> Content {
  Content {
    carrier: carrier.number,
    sender: latin1(message.source),
    recipient: latin1(message.destination),
    part: parts.of(message),
    user_data: message.user_data,
  }
}

fn answer_in(reply: Frame) -> Answer {
  if reply.status == 0 { :accepted(identifier_in(reply.body)) } else { refusal(reply.status) }
}

fn refusal(status: u32) -> Answer {
  if status == throttled_status { :throttled } else { :rejected(status) }
}

fn Traffic.add_reply(
  edit self,
  edit session: Session,
  carrier: Carrier,
  place: Place,
  sequence: u32,
  answer: Answer,
  is_nack: Bool,
) {
  proved require not (is_nack and answer is :accepted(_))

  key = if answer is :accepted(id) { carrier.reply_key(id) } else { none }
  if answer is :accepted(_) and key is none {
    @note(place, "this reply's identifier isn't in the notation that the profile gives")
  }

  if session.connection.reply(sequence, answer, key, is_nack) { return }
  @stray_replies.push(StrayReply { place, sequence, answer })
  if key is some(given) and not session.connection.was_last_given(sequence, given) {
    @add_unread(carrier, place, sequence, answer)
  }
}

// The reply at `place` is for a text that isn't followed, or is from before the capture. A receipt
// that quotes its identifier mustn't be credited to another.
fn Traffic.add_unread(edit self, carrier: Carrier, place: Place, sequence: u32, answer: Answer) {
  :accepted(id) = answer else return
  key = carrier.reply_key(id) else return
  @submissions.push(Submission {
    place,
    connection: @closed_connections,
    sequence,
    content: none,
    answer,
    keys: [key],
  })
}

fn Traffic.close(edit self, edit session: Session) {
  ended = replace(edit session, Session {})
  @submissions.append(ended.connection.close())
  @closed_connections += 1
}

fn Traffic.note(edit self, place: Place, message: Str) {
  @problems.push(Problem { place, message })
}
