// What a device keeps on disk: every answer that it holds, in the order that it got them. Each is
// a line of JSON after its checksum. The clock and the due dates are worked out again from these.
part proofs/lines

import codec
import crc
import json
import ./history { Answer }

pub data StorageFailed {}

// A device's one file.
pub port Storage {
  read() readonly -> List<u8>

  // Replaces everything from `offset` on. A power cut may undo or tear this until it's synced.
  write_from(offset: Size, bytes: [u8]) fails StorageFailed
  sync() keeps fails StorageFailed
}

// The file is wrong in a way that no crash explains.
pub data Damaged { line_number: Int }

pub type Journal {
  // Where the last whole line ends. The next write replaces whatever a crash left after it.
  end: Size,
  // The file up to there, all of which has been synced, and the answers that it lists.
  pub readonly saved: ProofOnly<List<u8>>,
  pub readonly answers: ProofOnly<List<Answer>>,
}
  claim @end == @saved.size and lists(@saved, @answers)

// Whether these bytes are a whole line for each answer, in order, and nothing else.
pub spec fn lists(contents: [u8], answers: [Answer]) -> Bool {
  lines = contents.parts('\n')
  (contents.is_empty() or contents.last() == '\n')
    and lines.size == answers.size + 1
    and every i, answer in answers { is_line_of(lines[i], answer) }
}

// Whether the file was found to begin with all that this journal had saved. A disk that keeps what
// it has synced makes that true after any crash, whatever the crash left after it.
pub spec fn Journal.has_survived(self) -> Bool {
  any Storage.read() returned contents { @saved.is_prefix_of(contents) }
}

// Whether the file was found to be what this journal had saved, and at most part of one more line.
pub spec fn Journal.is_all_there_is(self) -> Bool {
  any Storage.read() returned contents {
    @saved.is_prefix_of(contents) and not contents[@saved.size..].has('\n')
  }
}

// Returns the journal and the answers in it, leaving out a last line that a crash tore.
pub fn Journal.open() -> (Journal, List<Answer>) {
  claim never uses Storage.write_from
  claim Storage.read.calls.size == 1
  claim if succeeds { Storage.sync returned _ }

  // It returns only answers that are in the file, and every one that was saved there before.
  claim if succeeds { result.0.has_survived() and result.0.answers == result.1 }
  claim every earlier: Journal {
    if succeeds and earlier.has_survived() { earlier.answers.is_prefix_of(result.1) }
  }

  // A write that was lost or cut short is left out, and isn't taken for damage.
  claim every earlier: Journal {
    if earlier.is_all_there_is() and Storage.sync never failed {
      succeeds and result.1 == earlier.answers
    }
  }

  contents = Storage.read()
  spec lines = contents.parts('\n')
  var answers = List<Answer>(), end = 0
  while contents[end..].cut('\n') is (line, some(_)) and decode(line) is some(answer) {
    // Each line before `end` has given its answer, and couldn't be read as any other.
    invariant end <= contents.size and lists(contents[..end], answers)
    invariant answers.size < lines.size and lines[answers.size..] == contents[end..].parts('\n')
    invariant every i, found in answers {
      every other: Answer {
        if is_line_of(lines[i], other) { other == found }
      }
    }

    proof one_more_line(contents[..end], answers, line, answer)
    proof first_line(contents[end..])
    answers.push(answer)
    end += line.size + 1
  }

  // Every line that was saved decodes, so the loop can't have stopped among them.
  proof first_line(contents[end..])
  prove every earlier: Journal {
    if earlier.saved.is_prefix_of(contents) {
      earlier.answers.size < lines.size
        and every i, answer in earlier.answers { is_line_of(lines[i], answer) }
    }
  } by {
    if earlier.saved.is_prefix_of(contents) {
      lines_are_kept(earlier.saved, earlier.answers, contents)
    }
  }

  // Only the last write can be torn. To carry on past earlier damage would lose saved answers.
  if not could_be_torn_write(contents[end..]) { fail Damaged { line_number: answers.size + 1 } }

  // If the app was killed between a write and its sync, that line can be read but isn't safe yet.
  Storage.sync()
  (Journal { end, saved: proof_only(contents[..end]), answers: proof_only(answers) }, answers)
}

// What follows the checksum on every line. A card can't imitate it, since JSON escapes its quotes.
const after_checksum = ` {"review":`
const checksum_size = 8

// Whether a crash in the middle of one write could have left these bytes after the last good line.
fn could_be_torn_write(tail: [u8]) -> Bool {
  claim if not tail.has('\n') { result }

  (line, some(_)) = tail.cut('\n') else return true

  // A line with the right checksum was written whole, even if this program can't read it.
  if checked_body(line) is not none { return false }

  // Garbling can add a newline or remove one, but can't begin a second line.
  not tail[min(checksum_size + 1, tail.size)..].contains(after_checksum)
}

// Once this has returned, the answer survives any crash. If it fails, the answer may or may not.
pub fn Journal.append(edit self, answer: Answer) {
  claim if succeeds { Storage.write_from returned _ }
  claim if succeeds {
    after Storage.write_from returned _ { Storage.sync returned _ }
  }

  // It writes once, after all that was saved before, and what it writes is this answer's line.
  claim Storage.write_from.calls.size <= 1
  claim before Storage.write_from(offset, _) { offset == (old @saved).size }
  claim if succeeds {
    @answers == old @answers + [answer]
      and any Storage.write_from(_, bytes) returned _ { @saved == old @saved + bytes }
  }

  claim if fails { identical(self, old self) }

  line = encode(answer)
  proof one_more_line(@saved, @answers, line.bytes.cut('\n').0, answer)
  Storage.write_from(@end, line)
  Storage.sync()
  @end += line.size
  (@saved, @answers) = (proof_only(@saved + line.bytes), proof_only(@answers + [answer]))
}

spec fn checksum_of(body: [u8]) -> [u8] { codec.hex_of(crc.crc32c_of(0, body).be_bytes()) }

// Whether this line, without its newline, is the answer's JSON after the right checksum.
pub spec fn is_line_of(line: [u8], answer: Answer) -> Bool {
  line.cut(' ') is (sum, some(body))
    and sum == checksum_of(body)
    and is_utf8(body)
    and json.means(body, answer)
}

fn checksum(body: [u8]) -> Text {
  claim result == checksum_of(body)

  codec.hex(crc.crc32c(0, body).be_bytes())
}

fn encode(answer: Answer) -> Text {
  claim result.bytes.cut('\n') is (line, some(rest))
    and rest.is_empty()
    and is_line_of(line, answer)

  body = json.encode(answer)

  // Neither hex nor compact JSON has a newline, and hex has no space to cut at.
  prove not body.bytes.has('\n')
  proof codec.hex_digits_match_bytes(crc.crc32c_of(0, body).be_bytes())
  "{checksum(body)} {body}\n"
}

// Returns what follows a line's checksum, or none if the checksum is wrong.
fn checked_body(line: [u8]) -> [u8]? {
  claim if line.cut(' ') is (sum, some(body)) and sum == checksum_of(body) {
    result == body
  } else {
    result is none
  }

  (sum, some(body)) = line.cut(' ') else return none
  if sum == checksum(body).bytes { body } else { none }
}

fn decode(line: [u8]) -> Answer? {
  claim every answer: Answer { (result == answer) == is_line_of(line, answer) }

  body = try checked_body(line)
  json.try_decode<Answer>(try body.utf8())
}
