// Some of the firm's room is kept for each client, and later deadlines only get what's left over.
// Without that, they would use it all up while an urgent client waited for an answer.
//
// A client keeps only what it can really use in one of the firm's periods, which is the least that
// its need, its speed and its own limit allow. A *blocked* client keeps none. That's one that's
// *stalled*, or has used up a limit of its own that lasts at least as long as the firm's.
part of schedule

fn Lane.reserve(self, now: MonotonicTime, service: ServiceSpeed) -> Int {
  claim 0 <= result <= @share.limit.requests
  claim if @is_blocked(now) or @need is :nothing | :deferred_recheck { result == 0 }
  claim result <= @could_use(now)

  if @is_stalled(now) { return 0 }
  by_need = match @need {
    // Only its answer will show how much there is to read.
    :sizing | :recount(_) | :recheck => Int.max_value()
    :requests(left) => left - @own.in_flight
    :deferred_recheck | :nothing => return 0
  }

  min(by_need, min(@room_by_speed(service), @room_by_own_limit())).clamp(0, @share.limit.requests)
}

// Its last request failed, it's paused, or its answer is overdue.
pub fn Lane.is_stalled(self, now: MonotonicTime) -> Bool {
  @failures > 0 or @paused_until > now or (@overdue_at() is some(at) and at <= now)
}

fn Lane.overdue_at(self) -> MonotonicTime? { @sent_at.map(sent => @speed.overdue_at(sent)) }

// How many more of its requests would count at once if it never had to wait.
fn Lane.room_by_speed(self, service: ServiceSpeed) -> Int {
  // A new client is taken to be instant until it has its counts. That doesn't hold up other new
  // clients, since a request for counts may use the room that's kept.
  answer_time = if @need is :sizing { 0s } else { @speed.time_for_room(service) }
  answered_in_a_period = @share.limit.period().micros().ceil_div(max(answer_time, 1ms).micros())

  // The request that it's sending counts too.
  answered_in_a_period + 1 - @share.used()
}

// How many more requests the client's own limit allows within the firm's window.
fn Lane.room_by_own_limit(self) -> Int {
  periods = @share.limit.seconds.ceil_div(@own.limit.seconds)
  if periods == 1 { @own.room() } else { @own.limit.requests * periods - @share.used() }
}

// ## What the claims go by
// These check the code above, so they mustn't call it or share its numbers.

// Its last request failed, it's paused, its answer is overdue, or it has used up a limit of its own
// that lasts at least as long as the firm's.
spec fn Lane.is_blocked(self, now: MonotonicTime) -> Bool {
  @failures > 0
    or @paused_until > now
    or (@sent_at is some(sent) and sent + 2s + @speed.average * 2 <= now)
    or (@own.used() >= @own.limit.requests and @own.limit.seconds >= @share.limit.seconds)
}

// The most that it could use of the firm's window: no more than it needs, or than its limit allows.
spec fn Lane.could_use(self, now: MonotonicTime) -> Int {
  claim result >= 0

  own = @own.limit
  firm = @share.limit
  allowed = if own.seconds >= firm.seconds {
    own.requests - @own.used()
  } else {
    own.requests * firm.seconds.ceil_div(own.seconds) - @share.used()
  }

  if allowed <= 0 or @is_blocked(now) { return 0 }
  match @need {
    :requests(left) => min(max(left - @own.in_flight, 0), allowed)
    :sizing | :recount(_) | :recheck => allowed
    :deferred_recheck | :nothing => 0
  }
}
