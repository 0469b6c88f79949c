// What's known about one submit_sm.
import ./identifiers { Key }
import ./parts { Part }

pub const throttled_status = 0x58  // ESME_RTHROTTLED

// Where a PDU is: which of the session files, and at which byte.
pub data Place { file: Size, offset: Size }

// Different files have no order, so neither is before the other.
pub fn Place.is_before(self, other: Place) -> Bool {
  @file == other.file and @offset < other.offset
}

pub data Content { carrier: Int, sender: Text, recipient: Text, part: Part?, user_data: List<u8> }

pub type Answer =
  | unanswered
  | accepted(id: Text)
  | throttled
  | rejected(status: u32)
  | contested  // Another submission was waiting under the same sequence number.

pub fn Answer.id(self) -> Text? {
  if self is :accepted(id) { id } else { none }
}

// The command_status with which the carrier refused the submission.
pub fn Answer.refusal_status(self) -> u32? {
  match self {
    :throttled => throttled_status
    :rejected(status) => status
    :unanswered | :accepted(_) | :contested => none
  }
}

pub data Submission {
  place: Place,
  connection: Int,  // This is unique across all of the files.
  sequence: u32,
  content: Content?,  // This is none if it's damaged or a copy, or only the reply was read.
  answer: Answer = :unanswered,
  keys: List<Key> = [],  // The carrier's identifier, or those that it may have if it's contested.
}

// A text that isn't multipart is segment 1 of 1.
pub fn Submission.segment(self) -> u8 {
  claim result == (@content?.part?.number else 1)

  if @content is some(content) and content.part is some(part) { part.number } else { 1 }
}

pub fn Submission.segment_count(self) -> u8 {
  claim result == (@content?.part?.total else 1)

  if @content is some(content) and content.part is some(part) { part.total } else { 1 }
}

// A segment's number and words. Attempts with one piece could be repeats of each other.
pub data Piece { number: Int, words: [u8] }

pub fn Submission.piece(self) -> Piece {
  some(content) = @content else panic("only a submission with content is a segment")
  Piece { number: @segment(), words: content.user_data }
}

// No receipt can fit a submission that was refused, or never answered.
pub spec fn Submission.has_earned_keys(self) -> Bool {
  @keys.size == 0 or @answer is :accepted(_) | :contested
}

// How many submissions with content come from the PDU at `place`.
pub spec fn texts_at(submissions: [Submission], place: Place) -> Int {
  submissions.count(each => each.place == place and each.content is not none)
}
