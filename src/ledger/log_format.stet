// What this program knows of server/wal's files, which the log doesn't document.
//
// The log has two files, and a note of its length. It appends its records to one of the files, but
// after a crash, and now and then without one, it rewrites them all into the other.
//
// Each line has a newline before and after it, and begins with the CRC-32C of the rest. That is:
// - "#GENERATION SIZE" in a rewrite's heading, which is padded with newlines in front.
// - "0 RECORD" for each record that was rewritten.
// - "COUNT " in the line that ends the rewrite. SIZE is the file's size up to there.
// - Some numbers in the note, of which the second is one more than the count of records.
import crc

// Even a new log has this much in one of its files, where a rewrite's heading will go.
const heading_bytes = 64

// In a record, a newline or this byte is written as this byte, and then itself with one bit
// flipped.
const escape: u8 = 0xfb
const escaped_bit: u8 = 0x40

internal data Cut {
  file: Size,               // Which of the log's files was cut.
  records: List<List<u8>>,  // Those that are whole before the cut.
  mended: List<u8>,         // A sound file that has just those records.
}

// Whether files of these sizes are too short for a log that was ever created.
internal fn is_emptied(sizes: [Int]) -> Bool { sizes.all(size => size < heading_bytes) }

// Returns the count of records, or none if the note isn't whole. The end of an earlier, longer note
// may follow its line.
internal fn parse_note(note: [u8]) -> Int? {
  (line, some(_)) = note.trim_start().cut('\n') else return none
  numbers = try checked(line)
  (try (try numbers.split(' ').get(1)).parse_digits(10)) - 1
}

expect parse_note("\n93533912 482 5 1 15\n5\n") == 4
expect parse_note("\n93533912 482 4 1 15\n") is none

// Returns none unless the newest file is a rewrite that has lost its end. Damage that has a whole
// line after it isn't a cut.
internal fn find_cut(files: [List<u8>]) -> Cut? {
  file = try files.find_max_by(contents => generation_of(contents) else 0)
  generation = try generation_of(files[file])

  // What follows the last newline isn't whole.
  pieces = files[file][heading_bytes..].split('\n').list()
  lines = pieces[..pieces.size - 1].filter(piece => not piece.is_empty())

  var records = List<List<u8>>(), body = List<u8>()
  for line in lines {
    record = record_in(line) else break
    records.push(unescaped(record))
    body.extend(concat(["\n", line, "\n"]))
  }

  if lines[records.size..].any(line => checked(line) is not none) { return none }

  body.extend(framed("{records.size} "))
  heading = framed("#{generation} {heading_bytes + body.size}").pad_start(heading_bytes, '\n')
  Cut { file, records, mended: concat([heading, body]) }
}

// Returns what follows a line's checksum, or none if that's wrong.
fn checked(line: [u8]) -> [u8]? {
  (checksum, some(rest)) = line.cut(' ') else return none
  if checksum.parse_digits(10) != Int(crc.crc32c(0, rest)) { return none }
  rest
}

fn framed(text: Str) -> Text { "\n{crc.crc32c(0, text)} {text}\n" }

// Returns none for a file that isn't a rewrite.
fn generation_of(contents: [u8]) -> Int? {
  heading = try checked((try contents.slice(0, heading_bytes)).trim())
  (try heading.strip_prefix("#")).cut(' ').0.parse_digits(10)
}

fn record_in(line: [u8]) -> [u8]? {
  record = try (try checked(line)).strip_prefix("0 ")
  if record.is_empty() { return none }  // This line ends a rewrite of no records.
  record
}

fn unescaped(record: [u8]) -> List<u8> {
  var plain = List<u8>(), is_escaped = false
  for byte in record {
    if is_escaped { plain.push(byte ^ escaped_bit) } else if byte != escape { plain.push(byte) }
    is_escaped = not is_escaped and byte == escape
  }

  plain
}
