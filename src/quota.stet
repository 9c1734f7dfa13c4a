// Counts requests against a limit.
//
// The service counts a request when it arrives, which we can't see. So a request takes up room from
// before it's sent until a whole period after the last moment that it could have arrived.
import json { Json }

// The product of two of these fits in an Int.
pub type Positive = Int where 1 <= it <= 2_000_000_000

// At most `requests` in any `seconds`.
pub data Limit is Json { requests: Positive, seconds: Positive }

pub fn Limit.period(self) -> Duration { Duration.from_seconds(@seconds) }

pub type Window {
  pub readonly limit: Limit,
  pub readonly in_flight: Size = 0,
  pub readonly now: MonotonicTime,

  // When each request that has ended stops counting, soonest first. `history` also has those that
  // have been dropped from `expiries`.
  expiries: List<MonotonicTime> = [],
  pub readonly history: ProofOnly<List<MonotonicTime>> = proof_only([]),
}
  // No request is forgotten while it still counts.
  claim every later: MonotonicTime {
    if later >= @now {
      @history.count(expiry => expiry > later) == @expiries.count(expiry => expiry > later)
    }
  }

pub fn Window.new(limit: Limit, now: MonotonicTime) -> Window { Window { limit, now } }

// Whether the requests that may have arrived in the last period, or may yet, fit the limit.
pub spec fn Window.is_within_limit(self) -> Bool {
  @in_flight + @counted_at(@now) <= @limit.requests
}

// How many of the requests that have ended will still count at that time.
pub spec fn Window.counted_at(self, later: MonotonicTime) -> Int {
  @history.count(expiry => expiry > later)
}

pub spec fn Window.carries_on(self, earlier: Window) -> Bool {
  @limit == earlier.limit and earlier.history.is_prefix_of(@history)
}

pub spec fn Window.has_counted(self, arrived_by: MonotonicTime, since: Window) -> Bool {
  @in_flight == since.in_flight - 1 and @has_added(arrived_by, since)
}

pub spec fn Window.has_added(self, arrived_by: MonotonicTime, since: Window) -> Bool {
  @history == since.history + [arrived_by + Duration.from_seconds(since.limit.seconds)]
}

pub fn Window.used(self) -> Int { @in_flight + @expiries.size }

// This is negative if an earlier run had a higher limit.
pub fn Window.room(self) -> Int { @limit.requests - @used() }

pub fn Window.next_expiry(self) -> MonotonicTime? { @expiries.first() }

pub fn Window.advance(edit self, now: MonotonicTime) {
  require now >= @now
  claim @now == now

  @now = now
  if @expiries.first() is some(first) and first <= now { @expiries.retain(expiry => expiry > now) }
}

pub fn Window.start(edit self) {
  claim @in_flight == old @in_flight + 1
  claim if (old self).room() > 0 { @is_within_limit() }

  @in_flight += 1
}

// Ends a request that can't have reached the service later than `arrived_by`.
pub fn Window.finish(edit self, arrived_by: MonotonicTime) {
  require @in_flight > 0
  claim @has_counted(arrived_by, since: old self)

  @in_flight -= 1
  @add_ended(arrived_by)
}

pub fn Window.add_ended(edit self, arrived_by: MonotonicTime) {
  expiry = arrived_by + @limit.period()
  @expiries.insert(@expiries.partition_point(other => other <= expiry), expiry)
  @history = proof_only(@history + [expiry])
}
