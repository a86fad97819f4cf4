// What a journal can say. These types are the format on disk, so change them with care.
import codec
import json { Json }
import unicode

// A name that a person typed. It's always safe to print.
pub type Name = Text where is_name(it), "can't be blank or have control characters"

// A place's name, in the form that `unicode.name_key` gives, so that `==` compares places.
pub type Place = distinct Text where is_name(Str(it))

// A storyteller's name in that form too. Journals have the name as it was typed.
pub type Teller = distinct Text

// The SHA-256 of a recording's bytes, which is also the name of its file.
pub type RecordingId = distinct Text where is_hex(Str(it), 64)

// Half of the SHA-256 of an entry's JSON, which is also the checksum of its line.
pub type EntryId = distinct Text where is_hex(Str(it), 32)

// These are random, since drives are set up apart from one another.
pub type ProjectId = distinct Text where is_hex(Str(it), 16)
pub type DriveId = distinct Text where is_hex(Str(it), 16)

pub type CopyCount = Int where it >= 1, "has to be at least 1"

// `copies` is what the project wanted when it began. A later `:copies` fact overrides it.
pub data Project { id: ProjectId, copies: CopyCount }

// `space` is how many bytes of recordings the drive may hold.
pub data DriveInfo { id: DriveId, name: Name, place: Place, space: Size }

// The first line of a journal, which says whose it is. It's the only line that isn't merged.
pub data Label { project: Project, drive: DriveInfo }

pub data Recording { id: RecordingId, title: Name, storyteller: Name, size: Size }

// The only places where a recording may be kept. A wish with no places is a full withdrawal.
pub data Wish { recording: RecordingId, places: List<Place> }

// The only places where any of a storyteller's recordings may be kept. An empty list withdraws them
// all, and none lifts the limit.
pub data Limit { storyteller: Name, places: List<Place>? }

// What last happened to a copy. `receiving` and `dropping` are saved before the file is touched, so
// that a copy is on record for as long as any of its bytes may be there, and counts only while all
// of them are.
pub table CopyState | may_hold: Bool | is_whole: Bool {
  receiving         | true           | false
  received          | true           | true
  verified          | true           | true
  damaged           | true           | false
  dropping          | true           | false
  dropped           | false          | false
  missing           | false          | false
}

// Only the drive itself says this, and only while it's connected. `wishes` are the entries that
// then stood for the recording's wishes and its storytellers' limits, as far as the drive knew.
pub data CopyNews {
  drive: DriveId,
  recording: RecordingId,
  state: CopyState,
  wishes: List<EntryId>,
}

// The drive has been at a meeting that knew of this limit, or has joined from a drive that did.
// Only the drive itself says this, and nothing takes it back.
pub data Hearing { drive: DriveId, limit: EntryId }

pub data Whereabouts { drive: DriveId, is_lost: Bool }

// Whether the drive is gone for good. It's a subject apart from the drive's whereabouts, so that
// marking it as lost again doesn't take this back.
pub data Retirement { drive: DriveId, is_retired: Bool }

pub type Fact =
  | drive(DriveInfo)
  | whereabouts(Whereabouts)
  | copies(CopyCount)
  | recording(Recording)
  | wish(Wish)
  | holding(CopyNews)
  | limit(Limit)
  | hearing(Hearing)
  | retirement(Retirement)

// `replaces` names the entries on the same subject that stood when this one was written. That alone
// orders entries. `at` is for people to read, since a laptop's clock may be wrong.
pub data Entry { at: Moment, fact: Fact, replaces: List<EntryId> }

pub Label is Json { is_saved = true }
pub Entry is Json { is_saved = true }

pub fn is_name(text: Str) -> Bool {
  chars = text.char_list()
  chars.any(char => not char.is_space()) and not chars.any(char => char.is_unsafe_to_print())
}

fn is_hex(text: Str, digits: Size) -> Bool {
  text.size == digits and text.bytes.all(byte => byte is '0'..='9' | 'a'..='f')
}

pub fn recording_id(digest: [u8; 32]) -> RecordingId { RecordingId(codec.hex(digest)) }

pub fn teller_named(name: Str) -> Teller { Teller(unicode.name_key(name)) }

expect is_name("Utqiaġvik") and not is_name(" ") and not is_name("a\nb")
