// Decides whose request goes next. Each client has a lane, which carries one request at a time, and
// the lanes are in order of deadline. The time is passed in, so this can also be run ahead.
part schedule/room

import backoff
import ./quota { Limit, Window }
import ./speed { ClientSpeed, ServiceSpeed }

pub type Need =
  | sizing  // one request, for the record counts
  | requests(Int)  // including any that's in flight
  | recount(Int)  // as many by an earlier run's counts, which the first answer brings up to date
  | recheck  // one request, to see whether a saved ledger is still current
  | deferred_recheck  // the same, for a ledger that was current a short while ago
  | nothing

// A lower stage goes first, whatever the deadlines.
table stage(need: Need) -> Int {
  :sizing           => 0
  :requests(_)      => 1
  :recount(_)       => 1
  :recheck          => 1
  :deferred_recheck => 2
  :nothing          => 3
}

pub type Lane {
  pub readonly need: Need,
  pub readonly own: Window,
  share: Window,  // this client's part of the firm's window
  pub readonly speed: ClientSpeed = ClientSpeed(),
  pub readonly paused_until: MonotonicTime,
  pub readonly sent_at: MonotonicTime? = none,
  pub readonly failures: Size = 0,  // in a row
}

pub spec fn Lane.differs_only_in_need(self, other: Lane) -> Bool {
  identical(self, Lane { ..other, need: @need })
}

fn Lane.is_ready(self, now: MonotonicTime) -> Bool {
  @need is not :nothing and @sent_at is none and @paused_until <= now and @own.room() > 0
}

pub type Schedule {
  pub readonly firm: Window,
  pub readonly paused_until: MonotonicTime,
  pub readonly lanes: List<Lane>,
  pub readonly speed: ServiceSpeed = ServiceSpeed(),
}
  claim every lane in @lanes {
    lane.own.now == @firm.now and lane.share.limit == @firm.limit
  }
  claim every method { @carries_on(old self) }
  claim every method except [set_need] {
    every at in 0..@lanes.size { @lanes[at].need == (old @lanes)[at].need }
  }

// The limits are the same, and each request that was counted still is.
pub spec fn Schedule.carries_on(self, earlier: Schedule) -> Bool {
  @firm.carries_on(earlier.firm)
    and @lanes.size == earlier.lanes.size
    and every at in 0..@lanes.size { @lanes[at].own.carries_on(earlier.lanes[at].own) }
}

pub spec fn Schedule.differs_only_in_needs(self, other: Schedule) -> Bool {
  identical(@firm, other.firm)
    and @paused_until == other.paused_until
    and @lanes.size == other.lanes.size
    and every at in 0..@lanes.size { @lanes[at].differs_only_in_need(other.lanes[at]) }
}

pub fn Schedule.new(
  firm_limit: Limit,
  client_limit: Limit,
  needs: [Need],
  now: MonotonicTime,
) -> Schedule {
  firm = Window(firm_limit, now)
  lanes =
    needs.map(need => Lane { need, own: Window(client_limit, now), share: firm, paused_until: now })
  Schedule { firm, paused_until: now, lanes }
}

pub spec fn Schedule.has_limits(self, firm_limit: Limit, client_limit: Limit) -> Bool {
  @firm.limit == firm_limit and every lane in @lanes { lane.own.limit == client_limit }
}

pub fn Schedule.now(self) -> MonotonicTime { @firm.now }

pub fn Schedule.has_work(self) -> Bool { @lanes.any(lane => lane.need is not :nothing) }

pub fn Schedule.set_need(edit self, client: Size, need: Need) { @lanes[client].need = need }

pub fn Schedule.advance(edit self, now: MonotonicTime) {
  @firm.advance(now)
  for edit lane in @lanes {
    lane.own.advance(now)
    lane.share.advance(now)
  }
}

// Returns the client whose request may be sent now.
pub fn Schedule.next(self) -> Size? {
  claim if result is some(client) { client < @lanes.size and @may_send(client) }

  // Nobody is passed over for a client that's less urgent.
  claim if result is some(client) {
    every other in 0..@lanes.size {
      if @goes_before(other, client) { not @may_send(other) }
    }
  }

  // Whatever the stages say, a later deadline only goes first for a new client's counts, or ahead
  // of a recheck that was deferred.
  claim if result is some(client) and @lanes[client].need is not :sizing {
    every earlier in 0..client {
      if @may_send(earlier) { @lanes[earlier].need is :deferred_recheck }
    }
  }

  // Nobody is held up by clients that are blocked.
  claim every client in 0..@lanes.size {
    if @may_send(client) and @are_all_blocked_before(client) { result is not none }
  }

  // Nor does anyone wait for room that the clients ahead couldn't use.
  claim every client in 0..@lanes.size {
    if @may_send(client) and @firm.room() > @usable_before(client) { result is not none }
  }

  if @paused_until > @now() or @firm.room() <= 0 { return none }
  client = try @first_ready()
  ahead = match @lanes[client].need {
    :sizing => 0
    :requests(_) | :recount(_) | :recheck => client
    :deferred_recheck | :nothing => @lanes.size
  }

  reserved = @lanes[..ahead].sum(lane => lane.reserve(@now(), @speed))
  prove reserved <= @lanes[..ahead].sum(lane => lane.could_use(@now()))
  if @firm.room() > reserved { client } else { none }
}

fn Schedule.first_ready(self) -> Size? {
  for wanted in 0..stage(:nothing) {
    found = @lanes.find_where(lane => stage(lane.need) == wanted and lane.is_ready(@now()))
    if found is not none { return found }
  }

  none
}

pub spec fn Schedule.may_send(self, client: Int) -> Bool {
  lane = @lanes[client]
  lane.need is not :nothing
    and lane.sent_at is none
    and lane.paused_until <= @now()
    and @paused_until <= @now()
    and lane.own.used() < lane.own.limit.requests
    and @firm.used() < @firm.limit.requests
}

spec fn Schedule.goes_before(self, first: Int, second: Int) -> Bool {
  (stage(@lanes[first].need), first) < (stage(@lanes[second].need), second)
}

spec fn Schedule.are_all_blocked_before(self, client: Int) -> Bool {
  every other in 0..@lanes.size {
    if @goes_before(other, client) { @lanes[other].is_blocked(@now()) }
  }
}

spec fn Schedule.usable_before(self, client: Int) -> Int {
  place = if @lanes[client].need is :deferred_recheck { @lanes.size } else { client }
  @lanes[..place].sum(lane => lane.could_use(@now()))
}

// Gives the next client its turn, which counts against both limits until it's ended.
pub fn Schedule.start_next(edit self) -> Size? {
  claim result == (old self).next()

  // Counting this request, neither limit is exceeded.
  claim if result is some(client) {
    @firm.in_flight == old @firm.in_flight + 1
      and @firm.is_within_limit()
      and @lanes[client].own.in_flight == (old @lanes)[client].own.in_flight + 1
      and @lanes[client].own.is_within_limit()
  }

  client = try @next()
  @firm.start()
  @lanes[client].own.start()
  @lanes[client].share.start()
  @lanes[client].sent_at = @now()
  client
}

// Whether just one request has ended `since`, and counts against both limits until a period after
// `arrived_by`.
pub spec fn Schedule.has_counted(
  self,
  client: Size,
  arrived_by: MonotonicTime,
  since: Schedule,
) -> Bool {
  @firm.has_counted(arrived_by, since.firm)
    and @lanes[client].own.has_counted(arrived_by, since.lanes[client].own)
}

fn Schedule.end_turn(edit self, client: Size, arrived_by: MonotonicTime) {
  @firm.finish(arrived_by)
  @lanes[client].own.finish(arrived_by)
  @lanes[client].share.finish(arrived_by)
  @lanes[client].sent_at = none
}

pub fn Schedule.end_in_success(edit self, client: Size, answered_at: MonotonicTime) {
  claim @has_counted(client, answered_at, since: old self)

  edit lane = @lanes[client]
  sent_at = lane.sent_at else panic("only a turn that was started can end")
  lane.speed.note_answer(sent_at, answered_at)
  lane.failures = 0
  @speed.note_answer(answered_at - sent_at)
  @end_turn(client, answered_at)
}

// Pauses this client alone, for longer after each failure, and at least for as long as `wait`.
pub fn Schedule.end_in_failure(
  edit self,
  client: Size,
  arrived_by: MonotonicTime,
  wait: Duration = 0s,
) {
  claim @has_counted(client, arrived_by, since: old self)

  @end_turn(client, arrived_by)
  @lanes[client].failures += 1
  @pause_client(client, max(wait, backoff.delay_after(@lanes[client].failures, 1s, 1m)))
}

// The service says that the firm is over its limit, which is no fault of this client's.
pub fn Schedule.end_in_firm_pause(
  edit self,
  client: Size,
  answered_at: MonotonicTime,
  wait: Duration,
) {
  claim @has_counted(client, answered_at, since: old self)

  @end_turn(client, answered_at)
  @pause_firm(wait)
}

// Counts a request of an earlier run, whose client may since have been taken off the plan.
pub fn Schedule.count_earlier(edit self, client: Size?, arrived_by: MonotonicTime) {
  claim @firm.has_added(arrived_by, since: old @firm)
  claim if client is some(at) {
    @lanes[at].own.has_added(arrived_by, since: (old @lanes)[at].own)
  }

  @firm.add_ended(arrived_by)
  edit lane = @lanes[client else return]
  lane.own.add_ended(arrived_by)
  lane.share.add_ended(arrived_by)
}

pub fn Schedule.pause_client(edit self, client: Size, wait: Duration) {
  @lanes[client].paused_until = max(@lanes[client].paused_until, @now() + wait)
}

pub fn Schedule.pause_firm(edit self, wait: Duration) {
  @paused_until = max(@paused_until, @now() + wait)
}

// The first time at which `next` may have another answer, if no turn ends before then.
pub fn Schedule.next_change(self) -> MonotonicTime {
  var alarm = Alarm { now: @now() }
  alarm.set(@firm.next_expiry())
  alarm.set(@paused_until)
  for lane in @lanes {
    if lane.need is :nothing { continue }
    alarm.set(lane.own.next_expiry())
    alarm.set(lane.paused_until)
    alarm.set(lane.overdue_at())
  }

  alarm.earliest
}

type Alarm { now: MonotonicTime, earliest: MonotonicTime = MonotonicTime.distant_future() }

fn Alarm.set(edit self, time: MonotonicTime?) {
  if time is some(at) and at > @now { @earliest = min(@earliest, at) }
}
