import random
import ./facts { CopyState, Limit, Name, Retirement, Whereabouts, Wish }
import ./journal { Line }

const story = facts.recording_id([1; 32])
const hall: DriveId = "000000000000000a"

// One drive's view, and the lines that it would pass on.
data Writer { ledger: Ledger, lines: List<Line> = [] }

fn writer() -> Writer {
  Writer { ledger: Ledger(Project { id: "00000000000000aa", copies: 2 }) }
}

fn Writer.write(edit self, fact: Fact, at: Moment = Moment.epoch()) {
  line = journal.line_for(Entry { at, fact, replaces: @ledger.replaced_by(fact) })
  @ledger.hear(line.id, line.entry)
  @lines.push(line)
}

fn Writer.hear_from(edit self, lines: [Line]) {
  for line in lines {
    @ledger.hear(line.id, line.entry)
    @lines.push_unique(line)
  }
}

fn wish(places: [Place]) -> Fact { :wish(Wish { recording: story, places }) }

fn limit(storyteller: Name, places: List<Place>?) -> Fact { :limit(Limit { storyteller, places }) }

fn told_by(storyteller: Name) -> Fact {
  :recording(Recording { id: story, title: "Raven", storyteller, size: 5 })
}

fn holding(state: CopyState, wishes: [EntryId] = []) -> Fact {
  :holding(CopyNews { drive: hall, recording: story, state, wishes })
}

fn lost(is_lost: Bool) -> Fact { :whereabouts(Whereabouts { drive: hall, is_lost }) }

fn retired(is_retired: Bool) -> Fact { :retirement(Retirement { drive: hall, is_retired }) }

test "a later wish replaces an earlier one, even if its clock is years behind" {
  var drive = writer()
  drive.write(wish(["school", "hall"]), at: Moment.from_seconds(4_000_000_000))
  drive.write(wish(["school"]))
  expect drive.ledger.verdict(story, "school") == :permitted
  expect drive.ledger.verdict(story, "hall") == :forbidden
}

test "two wishes made apart both stand, until a third settles them" {
  var first = writer(), second = writer()
  first.write(wish(["school", "hall"]))
  second.write(wish(["school", "archive"]))
  first.hear_from(second.lines)
  expect first.ledger.verdict(story, "school") == :permitted
  expect first.ledger.verdict(story, "hall") == :disputed
  expect first.ledger.verdict(story, "city") == :forbidden

  first.write(wish([]))
  second.hear_from(first.lines)
  expect second.ledger.is_withdrawn(story)
}

test "a copy that a drive has both dropped and received may be there, but doesn't count" {
  var drive = writer(), restored = writer()
  drive.write(holding(:dropped))
  restored.write(holding(:received))
  drive.hear_from(restored.lines)
  expect drive.ledger.holders(story) == [hall] and not drive.ledger.has_whole(hall, story)
}

test "a recording may be kept only where its wish and the limit both allow, until a lift" {
  var drive = writer()
  drive.write(limit("AANA", ["city", "hall"]))
  drive.write(limit("Taata", []))
  drive.write(wish(["hall", "school"]))
  drive.write(told_by("Aana"))
  expect drive.ledger.allowed_places(story) == [["hall"]]
  expect drive.ledger.verdict(story, "hall") == :permitted
  expect drive.ledger.verdict(story, each("city", "school")) == :forbidden

  drive.write(limit("Aana", ["city"]))
  expect drive.ledger.allowed_places(story) == [[]] and not drive.ledger.is_withdrawn(story)
  drive.write(limit("Aana", []))
  expect drive.ledger.is_withdrawn(story)
  drive.write(limit("aana", none))
  expect drive.ledger.allowed_places(story) == [["hall", "school"]]
}

test "limits made apart forbid only what they all forbid, even if one is for nowhere" {
  var first = writer(), second = writer()
  first.write(wish(["hall", "school"]))
  first.write(told_by("Aana"))
  first.write(limit("Aana", []))
  second.write(limit("Aana", ["hall"]))
  first.hear_from(second.lines)
  expect first.ledger.verdict(story, "hall") == :disputed
  expect first.ledger.verdict(story, "school") == :forbidden
  expect first.ledger.allowed_places(story) == [[], ["hall"]]
  expect not first.ledger.is_withdrawn(story)
}

test "each of two storytellers' limits forbids by itself" {
  var drive = writer()
  drive.write(wish(["archive", "hall", "school"]))
  for teller in ["Aana", "Taata"] { drive.write(told_by(teller)) }
  drive.write(limit("Aana", ["hall", "school"]))
  drive.write(limit("Taata", ["archive", "hall"]))
  expect drive.ledger.allowed_places(story) == [["hall"]]
  expect drive.ledger.verdict(story, each("archive", "school")) == :forbidden
}

test "a retired drive stays retired and lost, whatever is said of its whereabouts" {
  var first = writer(), second = writer()
  first.write(lost(true))
  second.hear_from(first.lines)
  first.write(retired(true))
  if each(false, true) { second.hear_from(first.lines) }
  second.write(lost(each(false, true)))
  first.hear_from(second.lines)
  expect first.ledger.is_retired(hall) and first.ledger.is_lost(hall)

  first.write(retired(false))
  first.write(lost(false))
  second.hear_from(first.lines)
  expect not second.ledger.is_retired(hall) and not second.ledger.is_lost(hall)
}

type Few = Int where 1 <= it <= 3

type Step =
  | wish(Bool, Bool)
  | limit(Few, (Bool, Bool)?)
  | hold(CopyState)
  | want(Few)
  | lose(Bool)
  | retire(Bool)
  | title(Few, Few)
  | listen

fn storyteller(which: Few) -> Name { ["Aana", "AANA", "Taata"][which - 1] }

fn some_places(at_school: Bool, at_hall: Bool) -> List<Place> {
  var places = List<Place>()
  if at_school { places.push("school") }
  if at_hall { places.push("hall") }
  places
}

fn answers(ledger: Ledger) -> Text {
  places = (ledger.wished_places(story), ledger.allowed_places(story), ledger.is_withdrawn(story))
  title = ledger.recordings.get(story)?.title else ""
  held = (ledger.may_hold(hall, story), ledger.has_whole(hall, story))
  state = (held, ledger.is_lost(hall), ledger.is_retired(hall))
  has_heard = ledger.has_heard_withdrawals(hall, story)
  "{places} {title} {state} {has_heard} {ledger.copies_wanted()} {ledger.bytes_used(hall)}"
}

test "the order in which entries are heard doesn't matter" (steps: List<(Bool, Step)>, seed: u64) {
  var writers = [writer(), writer()]
  for (is_first, step) in steps {
    (mine, other) = if is_first { (0, 1) } else { (1, 0) }
    news = copy writers[other].lines
    edit drive = writers[mine]
    match step {
      :wish(at_school, at_hall) => drive.write(wish(some_places(at_school, at_hall)))
      :limit(who, reach) =>
        drive.write(limit(storyteller(who), reach.map(each => some_places(each.0, each.1))))
      :hold(state) => drive.write(holding(state, drive.ledger.binding_ids(story)))
      :want(count) => drive.write(:copies(count))
      :lose(is_lost) => drive.write(lost(is_lost))
      :retire(is_retired) => drive.write(retired(is_retired))
      :title(n, who) => drive.write(:recording(Recording {
        id: story,
        title: "{n}",
        storyteller: storyteller(who),
        size: 5,
      }))
      :listen => drive.hear_from(news)
    }
  }

  var lines = writers[0].lines + writers[1].lines, in_order = writer(), shuffled = writer()
  in_order.hear_from(lines)
  var rng = random.new(seed)
  rng.shuffle(edit lines)
  shuffled.hear_from(lines)
  expect answers(shuffled.ledger) == answers(in_order.ledger)

  is_counted = in_order.ledger.may_hold(hall, story) and in_order.ledger.recordings.has(story)
  expect in_order.ledger.bytes_used(hall) == if is_counted { 5 } else { 0 }
}
