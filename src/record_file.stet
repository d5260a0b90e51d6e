// The file that keeps the records from one run of the program to the next. It holds a line that
// says whose it is, the records, and a checksum of the records.
import bytes
import crc
import io
import ./records { Records, keeps_all }

const heading = "Borrowed Bounce records\n"
const checksum_size = 4

// A record for everything takes under 4 KB, so a larger file is something else's.
const max_file_bytes = 65_536

// The screen stands still while this waits for another copy of the game to finish saving.
const time_to_wait = 2s

// The file is damaged, or isn't this game's.
pub data NotRecords {}

pub fn load(file: Path) -> Records {
  claim never uses files except [files.read]

  refuse_special(file)
  contents = io.read(file, max_file_bytes) catch io.Error { reason: :missing, .. } {
    return Records.new()
  }

  decode(contents) else fail NotRecords {}
}

// Adds these records to the file's, all at once, and returns those that it had before.
pub fn save(file: Path, own: Records) -> Records {
  claim never uses files except [files.read, io.update]

  refuse_special(file)
  var saved = Records.new()
  io.update(file, max_file_bytes, time_to_wait, contents => {
    saved = if contents is some(found) {
      decode(found) else fail NotRecords {}
    } else {
      Records.new()
    }

    encode_merged(saved, own)
  })

  saved
}

// Reading a named pipe would wait for good.
fn refuse_special(file: Path) {
  if io.stat(file) is some(stat) and stat.kind is not :file { fail NotRecords {} }
}

fn encode_merged(take saved: Records, own: Records) -> List<u8> {
  // What's written reads back, with every record of both or a better one.
  claim decode(result) is some(now) and keeps_all(old saved, now) and keeps_all(own, now)

  saved.merge(own)
  encode(saved)
}

fn encode(records: Records) -> List<u8> {
  claim decode(result) == records

  body = bytes.encode(records)
  concat([heading, body, crc.crc32(0, body).be_bytes()])
}

fn decode(contents: [u8]) -> Records? {
  rest = try contents.strip_prefix(heading)
  body = try rest.slice(0, rest.size - checksum_size)
  if rest.be32(body.size) != crc.crc32(0, body) { return none }
  bytes.try_decode<Records>(body)
}
