import random
import ./history { Review }
import ./sim/disk { Disk }
import ./stamp { Stamp }

fn answer_to(card: Str, number: Size = 0) -> Answer {
  Answer {
    review: Review { card, grade: :right, answered_at: Moment.epoch() },
    stamp: Stamp { reading: Moment.epoch(), counter: number, device: 0 },
    number,
  }
}

const first = answer_to("gato", 0)
const second = answer_to("buenos días\n\"¿qué?\"", 1)
const third = answer_to("pez", 2)

fn saved_answers() -> List<Answer> { Journal.open().1 }

fn reopen_and_append(answer: Answer) {
  var journal = Journal.open().0
  journal.append(answer)
}

test "answers read back as they were saved" (answers: List<Answer>) with Storage = Disk() {
  var journal = Journal.open().0
  for answer in answers { journal.append(answer) }
  expect saved_answers() == answers
}

test "a last line that's cut anywhere is left out, and written over" with Storage = Disk() {
  line = encode(second)
  Storage.write_from(0, concat([encode(first), line.bytes[..each(0..line.size)]]))
  expect saved_answers() == [first]
  reopen_and_append(third)
  expect saved_answers() == [first, third]
}

test "a last line with any byte changed is left out" with Storage = Disk() {
  var line = encode(second).into_bytes()
  at = each(0..line.size)
  line[at] = if line[at] == '\n' { 0 } else { each(u8(0), '\n', line[at] ^ 1) }
  Storage.write_from(0, concat([encode(first), line]))
  expect saved_answers() == [first]
}

test "damage before the last line is reported, and not skipped" with Storage = Disk() {
  Storage.write_from(0, encode(first) + encode(second).replace("right", "wrong") + encode(third))
  expect Journal.open() fails Damaged { line_number: 2 }
}

test "damage to several lines isn't taken for one torn write" with Storage = Disk() {
  lines = encode(first) + encode(second) + encode(third)
  Storage.write_from(0, each(lines.replace("\n", "\r\n"), lines.replace("right", "wrong")))
  expect Journal.open() fails Damaged { line_number: 1 }
}

test "a damaged newline doesn't hide the good line after it" with Storage = Disk() {
  Storage.write_from(0, encode(first) + encode(second).replace("\n", "?") + encode(third))
  expect Journal.open() fails Damaged { line_number: 2 }
}

test "a last line that's intact but can't be read isn't taken for torn" with Storage = Disk() {
  body = json.encode(second).replace("right", "easy")
  Storage.write_from(0, "{encode(first)}{checksum(body)} {body}\n")
  expect Journal.open() fails Damaged { line_number: 2 }
}

// A run of bytes that's overwritten with one value.
data Blot { at: u16, size: u8, byte: u8 }

fn Blot.spoil(self, edit bytes: [u8]) {
  start = Int(@at) % bytes.size
  for i in start..min(start + 1 + @size, bytes.size) { bytes[i] = @byte }
}

test "whatever is damaged, no answer before the last is dropped without a word" (
  oldest: Answer,
  others: List<Answer>,
  newest: Answer,
  blots: List<Blot>,
  last_blot: Blot?,
) with Storage = Disk() {
  earlier = [oldest] + others
  var lines = earlier.map(answer => encode(answer)).join("").into_bytes()
  for blot in blots { blot.spoil(edit lines) }

  // If nothing showed where the last line begins, the damage would look just like a torn write.
  var last_line = encode(newest).into_bytes()
  middle = last_line.size / 2
  newline = last_line.size - 1
  if last_blot is some(blot) { blot.spoil(edit last_line[middle..newline]) }

  Storage.write_from(0, lines + last_line)
  found = saved_answers() catch Damaged(_) { return }
  expect found.first_items(earlier.size) == earlier
}

test "a garbled last write is never taken for damage, whatever its card says" (
  card: Text,
  blots: List<Blot>,
) with Storage = Disk() {
  var line = encode(answer_to(each(card, encode(third), "{card} \{"), 1)).into_bytes()
  for blot in blots { blot.spoil(edit line) }
  Storage.write_from(0, concat([encode(first), line]))
  expect saved_answers().first() == first
}

test "a save that failed is replaced by the next one" with Storage = Disk() {
  var journal = Journal.open().0
  Storage.planned_crash = :power_cut
  expect journal.append(second) fails StorageFailed {}
  Storage.planned_crash = none
  journal.append(first)
  expect saved_answers() == [first]
}

test "a power cut keeps what was saved, and all or none of what wasn't" with Storage = Disk() {
  var journal = Journal.open().0, rng = random.new(each(0..20))
  journal.append(first)
  Storage.planned_crash = :power_cut
  expect journal.append(second) fails StorageFailed {}
  Storage.planned_crash = none
  Storage.cut_power(edit rng)
  expect saved_answers() == [first] or saved_answers() == [first, second]
}

test "an unsynced line that was read at a restart survives a power cut" with Storage = Disk() {
  var rng = random.new(each(0..20))
  Storage.write_from(0, encode(first))
  expect saved_answers() == [first]
  Storage.cut_power(edit rng)
  expect saved_answers() == [first]
}
