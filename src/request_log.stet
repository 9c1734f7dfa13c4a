// Carries the quota over to the next run. A request is written here before it's sent, and so is
// each wait that the service asks for.
import io
import json { Json }
import time

pub data Record { at: Moment, event: Event }

pub type Event =
  | request(client: Text)
  | client_pause(client: Text, wait: time.Seconds)
  | firm_pause(wait: time.Seconds)

Record is Json { is_saved = true }

pub type RequestLog { file: Path }

pub fn RequestLog.new(folder: Path) -> RequestLog { RequestLog { file: "{folder}/requests.jsonl" } }

pub fn RequestLog.add(self, take event: Event) {
  io.append_lines(@file, line_of(Record { at: Clock.now(), event }))
}

// Returns the records that still matter, and drops the others from the file.
pub fn RequestLog.recover(self, now: Moment, request_lifetime: Duration) -> List<Record> {
  contents = io.read(@file) catch io.Error { reason: :missing, .. } { return [] }
  var records = List<Record>()
  for line in contents.split('\n') {
    // A crash can tear the last line, and then its request was never sent.
    Record { at, event } = json.try_decode<Record>(line.utf8_lossy()) else continue
    lifetime = match event {
      :request(_) => request_lifetime
      :client_pause(_, wait) | :firm_pause(wait) => wait
    }

    // A record is only in the future if the clock has been set back.
    if at + lifetime > now { records.push(Record { at: min(at, now), event }) }
  }

  io.save(@file, records.map(record => line_of(record)).join(""))
  records
}

fn line_of(record: Record) -> Text { "{json.encode(record)}\n" }
