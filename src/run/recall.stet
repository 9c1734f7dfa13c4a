// Takes up the requests and waits that earlier runs logged, so that they count in this one.
part of run

fn Run.recall_all(edit self, records: [Record], now: Moment) {
  proved require every record in records { record.at <= now }
  claim @has_recalled(records, now)

  for at, record in records {
    invariant @has_recalled(records[..at], now)

    @recall(record, now)
  }
}

fn Run.recall(edit self, record: Record, now: Moment) {
  age = now - record.at
  match record.event {
    :request(client) =>
      @schedule.count_earlier(@lane_of(client), @schedule.now() - age + books.timeout)
    :client_pause(client, wait) => if @lane_of(client) is some(lane) {
      @schedule.pause_client(lane, wait - age)
    }
    :firm_pause(wait) => @schedule.pause_firm(wait - age)
  }
}

fn Run.lane_of(self, client: Str) -> Size? {
  claim if result is some(lane) { lane < @jobs.size and @jobs[lane].client.id == client }
  claim if result is none {
    every job in @jobs { job.client.id != client }
  }

  @jobs.find_where(job => job.client.id == client)
}

// Every logged request counts for as long as it may be in the firm's window or in its client's, and
// what's left of each wait is waited out. `date` is the wall clock's at the schedule's time.
spec fn Run.has_recalled(self, logged: [Record], date: Moment) -> Bool {
  for_each_client = every id: Text {
    if @lane_of(id) is some(lane) {
      are_counted_in(@schedule.lanes[lane].own, logged, date, only: id)
    }
  }

  for_each_client
    and are_counted_in(@schedule.firm, logged, date, only: none)
    and every record in logged { @waits_for(record, date) }
}

// A request may have arrived up to 30 s after it was logged, and counts for a period from then.
spec fn are_counted_in(window: Window, logged: [Record], date: Moment, only: Text?) -> Bool {
  lifetime = 30s + Duration.from_seconds(window.limit.seconds)
  every later: MonotonicTime {
    if window.now <= later < MonotonicTime.distant_future() {
      window.counted_at(later)
        >= request_log.requests_within(lifetime - (later - window.now), logged, date, only)
    }
  }
}

spec fn Run.waits_for(self, record: Record, date: Moment) -> Bool {
  age = record.age_at(date)
  match record.event {
    :request(_) => true
    :client_pause(client, wait) => if @lane_of(client) is some(lane) and wait > age {
      @schedule.lanes[lane].paused_until >= @schedule.now() + (wait - age)
    }
    :firm_pause(wait) => if wait > age { @schedule.paused_until >= @schedule.now() + (wait - age) }
  }
}
