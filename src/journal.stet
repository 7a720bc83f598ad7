// What a device keeps on disk: every answer that it holds, in the order that it got them. Each is
// a line of JSON after its checksum. The clock and the due dates are worked out again from these.
import codec
import crc
import json
import ./history { Answer }

pub data StorageFailed {}

// A device's one file.
pub port Storage {
  read() readonly -> List<u8>

  // Replaces everything from `offset` on. A power cut may undo or tear this until it's synced.
  write_from(offset: Size, bytes: [u8]) fails StorageFailed
  sync() keeps fails StorageFailed
}

// The file is wrong in a way that no crash explains.
pub data Damaged { line_number: Int }

pub type Journal {
  // Where the last whole line ends. The next write replaces whatever a crash left after it.
  end: Size,
}

// Returns the journal and the answers in it, leaving out a last line that a crash tore.
pub fn Journal.open() -> (Journal, List<Answer>) {
  claim if succeeds { Storage.sync returned _ }

  contents = Storage.read()
  var answers = List<Answer>(), end = 0
  while contents[end..].cut('\n') is (line, some(_)) and decode(line) is some(answer) {
    answers.push(answer)
    end += line.size + 1
  }

  // Only the last write can be torn. To carry on past earlier damage would lose saved answers.
  (_, after_bad_line) = contents[end..].cut('\n')
  if after_bad_line is some(rest) and rest.split('\n').any(line => decode(line) is not none) {
    fail Damaged { line_number: answers.size + 1 }
  }

  // If the app was killed between a write and its sync, that line can be read but isn't safe yet.
  Storage.sync()
  (Journal { end }, answers)
}

// Once this has returned, the answer survives any crash. If it fails, the answer may or may not.
pub fn Journal.append(edit self, answer: Answer) {
  claim if succeeds { Storage.write_from returned _ }
  claim if succeeds {
    after Storage.write_from returned _ { Storage.sync returned _ }
  }

  line = encode(answer)
  Storage.write_from(@end, line)
  Storage.sync()
  @end += line.size
}

spec fn checksum_of(body: [u8]) -> [u8] { codec.hex_of(crc.crc32c_of(0, body).be_bytes()) }

// Whether this line, without its newline, is the answer's JSON after the right checksum.
pub spec fn is_line_of(line: [u8], answer: Answer) -> Bool {
  line.cut(' ') is (sum, some(body))
    and sum == checksum_of(body)
    and is_utf8(body)
    and json.means(body, answer)
}

fn checksum(body: [u8]) -> Text {
  claim result == checksum_of(body)

  codec.hex(crc.crc32c(0, body).be_bytes())
}

fn encode(answer: Answer) -> Text {
  claim result.bytes.cut('\n') is (line, some(rest))
    and rest.is_empty()
    and is_line_of(line, answer)

  body = json.encode(answer)
  prove json.spells(body, answer)
  prove not body.bytes.has('\n')
  proof codec.hex_digits_match_bytes(crc.crc32c_of(0, body).be_bytes())
  proof cut_join(checksum_of(body), ' ', body)
  proof cut_join(checksum_of(body) + [' '] + body.bytes, '\n', [])
  "{checksum(body)} {body}\n"
}

fn decode(line: [u8]) -> Answer? {
  claim every answer: Answer { (result == answer) == is_line_of(line, answer) }

  (sum, some(body)) = line.cut(' ') else return none
  if sum != checksum(body).bytes { return none }
  json.try_decode<Answer>(try body.utf8())
}
