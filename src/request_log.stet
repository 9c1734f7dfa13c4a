// Carries the quota over to the next run. A request is written here before it's sent, and so is
// each wait that the service asks for.
import io
import json { Json }
import time
import ./saved_file

pub data Record { at: Moment, event: Event }

pub type Event =
  | request(client: Text)
  | client_pause(client: Text, wait: time.Seconds)
  | firm_pause(wait: time.Seconds)

Record is Json { is_saved = true }

pub spec fn Record.age_at(self, now: Moment) -> Duration { max(now - @at, 0s) }

// How many requests were logged in the last `span`, for `only` that client or else for any.
pub spec fn requests_within(span: Duration, records: [Record], now: Moment, only: Text?) -> Int {
  records.count(
    record => record.event is :request(client)
      and (only is none or only == client)
      and record.age_at(now) < span
  )
}

// Whether both count the same, for the firm and for each client, over any span up to `within`.
pub spec fn has_same_requests(
  kept: [Record],
  found: [Record],
  now: Moment,
  within: Duration,
) -> Bool {
  every span: Duration {
    every only: Text? {
      if span <= within {
        requests_within(span, kept, now, only) == requests_within(span, found, now, only)
      }
    }
  }
}

pub type RequestLog { file: Path }

pub fn RequestLog.new(folder: Path) -> RequestLog { RequestLog { file: "{folder}/requests.jsonl" } }

pub fn RequestLog.add(self, take event: Event) {
  io.append_lines(@file, line_of(Record { at: Clock.now(), event }))
}

// Returns the records that still matter, and drops the others from the file.
pub fn RequestLog.recover(self, now: Moment, request_lifetime: Duration) -> List<Record> {
  claim if succeeds {
    last RequestLog.read returned found and has_same_requests(result, found, now, request_lifetime)
  }

  // The run after this one needs them too.
  claim if succeeds {
    every RequestLog.rewrite(_, kept) returned _ { kept == result }
  }

  logged = @read()

  // A record is only in the future if the clock has been set back.
  records = logged
    .filter(record => now - record.at < record.event.lifetime(request_lifetime))
    .map(record => Record { ..record, at: min(record.at, now) })
  if not logged.is_empty() { @rewrite(records) }
  records
}

fn RequestLog.read(self) -> List<Record> {
  contents = saved_file.read(@file) else return []

  // A crash can tear the last line, and then its request was never sent.
  contents.split('\n').filter_map(line => json.try_decode<Record>(line.utf8_lossy()))
}

fn RequestLog.rewrite(self, records: [Record]) {
  io.save(@file, records.map(record => line_of(record)).join(""))
}

fn Event.lifetime(self, request_lifetime: Duration) -> Duration {
  match self {
    :request(_) => request_lifetime
    :client_pause(_, wait) | :firm_pause(wait) => wait
  }
}

fn line_of(record: Record) -> Text { "{json.encode(record)}\n" }
