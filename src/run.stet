// The loop that runs a pull. One task owns all the state, and hands each request to a worker, so
// that it never waits for any one client, or for a token that only one client needs.
part run/recall, run/sending

import queue
import system
import tasks
import web
import ./archive { Archive }
import ./books { Answer, Books }
import ./job { Job }
import ./locks { Locks }
import ./page_size { PageSize }
import ./plan { Plan }
import ./quota { Window }
import ./report
import ./request_log { Event, Record, RequestLog }
import ./schedule { Need, Schedule }
import ./table_timer { TableTimer }
import ./tokens { Renewal, Token, TokenServer, Tokens }
import ./workers { Done, Errand, Replies, Reply, Work, replies }

// A client is given up after this many failed requests in a row.
const max_failures = 8

// Logged requests are kept for a limit with this period, in case a later plan has one.
const min_logged_period = 24h

pub type Run {
  // A client has the same position in `jobs` as among the schedule's lanes.
  pub readonly jobs: List<Job>,
  pub readonly schedule: Schedule,
  pub readonly trouble: Text? = none,  // why no more requests can be sent for anyone
  tokens: Tokens = Tokens(),
  page_size: PageSize,
  request_log: RequestLog,
  locks: Locks,
  stop_at: MonotonicTime,  // no request is sent after this
  table_timer: TableTimer = TableTimer(),
}
  claim @jobs.size == @schedule.lanes.size
  claim are_by_deadline(@jobs)

  // No client is dropped or changes lanes, and no count is lost.
  claim every method {
    @schedule.carries_on(old @schedule)
      and every lane in 0..@jobs.size { @jobs[lane].client == (old @jobs)[lane].client }
  }

  // `set_back` leaves this to `note_progress`, and `pull_from` ends with the next run's needs.
  claim every method except [set_back, pull_from] {
    if (old self).is_in_step() { @is_in_step() }
  }

spec fn are_by_deadline(jobs: [Job]) -> Bool {
  every later in 0..jobs.size {
    every earlier in 0..later { jobs[earlier].client.deadline <= jobs[later].client.deadline }
  }
}

// Each lane asks for what its client's job needs, at the page size that's now expected.
spec fn Run.is_in_step(self) -> Bool {
  every lane in 0..@jobs.size { @schedule.lanes[lane].need == @need_of(lane) }
}

fn Run.need_of(self, lane: Size) -> Need { @jobs[lane].need(@page_size.expected()) }

pub fn Run.new(plan: Plan, folder: Path, time_limit: Duration) -> Run {
  claim if succeeds {
    result.schedule.has_limits(plan.firm_limit, plan.client_limit)
  }

  claim if succeeds {
    result.jobs.map(job => job.client) == plan.clients_by_deadline() and result.is_in_step()
  }

  claim if succeeds {
    last RequestLog.read returned logged
      and last Clock.now returned date
      and result.has_recalled(logged, date)
  }

  // Whatever this plan's periods are, the log still serves a later one with periods of up to a day.
  claim if succeeds {
    last RequestLog.read returned logged
      and last Clock.now returned date
      and every RequestLog.rewrite(_, kept) returned _ {
        request_log.has_same_requests(kept, logged, date, within: 24h + 30s)
      }
  }

  // It reads nothing in the folder until it has its clients and the quota.
  claim before jobs_by_deadline(_, _, _) {
    any Locks.for_pull(_, ids) returned _ { ids == plan.clients.map(client => client.id) }
  }

  claim before RequestLog.recover(_, _, _) {
    Locks.for_pull returned _ and Locks.release never called
  }

  claim never uses Locks.release except [release_if_finished]

  locks = Locks.for_pull(folder, plan.clients.map(client => client.id))
  jobs = jobs_by_deadline(plan, folder, Clock.now())
  page_size = PageSize(folder, plan.page_size)
  needs = jobs.map(job => job.need(page_size.expected()))

  // The date is read first, so that a delay between the two can't make a request look older.
  now = Clock.now()
  schedule = Schedule(plan.firm_limit, plan.client_limit, needs, Clock.monotonic())
  stop_at = schedule.now() + time_limit
  var run = Run { jobs, schedule, page_size, request_log: RequestLog(folder), locks, stop_at }

  longest_period = max(plan.firm_limit.period(), plan.client_limit.period())
  lifetime = books.timeout + max(longest_period, min_logged_period)
  run.recall_all(run.request_log.recover(now, lifetime), now)

  // A client whose files can't be read is stuck from the start.
  for job in run.jobs { release_if_finished(edit run.locks, job) }
  run
}

fn release_if_finished(edit locks: Locks, job: Job) {
  claim (Locks.release called) == (job.state is :complete(_) | :stuck(_))
  claim before Locks.release(_, id) { id == job.client.id }

  if job.state is :pulling | :unconfirmed { return }
  locks.release(job.client.id) catch e {
    log("{job.client.id} stays in use until this run ends: {e}")
  }
}

fn jobs_by_deadline(plan: Plan, folder: Path, start: Moment) -> List<Job> {
  claim result.map(job => job.client) == plan.clients_by_deadline() and are_by_deadline(result)

  plan.clients_by_deadline().map(client => Job(plan, client, folder, start))
}

pub fn Run.pull_from(edit self, service: Books, token_server: TokenServer) {
  proved require @is_in_step()
  claim never uses Books.send except [workers.send_errand]
  claim never uses Locks.release except [release_if_finished]

  // Each client has one request at a time, as does the token server, so neither queue can fill up.
  capacity = @jobs.size + 1
  with Replies = queue.Queue<Done>.new(capacity) {
    queue.Queue<Work>.new(capacity).feed_workers(
      max_tasks: tasks.unlimited,
      hand_out => @coordinate(service, hand_out),
      work => workers.do_work(service, token_server, work),
    )
  }

  // From here on, a forecast is about the next run, which starts from what's saved.
  for lane, edit job in @jobs {
    job.interrupt()
    @schedule.set_need(lane, job.need_on_restart(@page_size.expected(), Clock.now()))
  }
}

pub fn Run.report(self) -> Text {
  report.render(@jobs, @schedule, @page_size.expected(), Clock.now())
}

// If this fails, a restart could exceed the limits, so nothing more is sent.
fn Run.remember(edit self, take event: Event) -> Bool {
  @request_log.add(event) catch e {
    @trouble = "can't keep count of the requests: {e}"
    return false
  }

  true
}

fn Run.receive(edit self, reply: Reply, take answer: Answer) {
  require reply.errand.lane < @jobs.size

  // Once the other end has dealt with a request, it costs the same whatever the answer was.
  claim if is_answered_or_closed(reply.sent) {
    @schedule.has_counted(reply.errand.lane, reply.ended, since: old @schedule)
  }

  // One that got no response may still be on its way.
  claim if reply.sent is :timed_out | :canceled(none) | :not_sent(:timed_out) {
    @schedule.has_counted(
      reply.errand.lane,
      max(reply.ended, reply.errand.expires),
      since: old @schedule,
    )
  }

  // Only totals make a client complete, and only once a ledger that matches them has been written.
  claim if @jobs[reply.errand.lane].state is :complete(_)
      and (old @jobs)[reply.errand.lane].state is not :complete(_) {
    old answer is :totals(latest)
      and any Archive.write_ledger(_, written) returned _ { written.matches(latest) }
  }

  // Only failures in a row count toward giving up, and it takes eight.
  claim if old answer is :totals(_) | :page(_) { @schedule.lanes[reply.errand.lane].failures == 0 }
  claim if old answer is :failed(_, _) | :over_client_limit(_) | :token_refused {
    failures = @schedule.lanes[reply.errand.lane].failures
    state = @jobs[reply.errand.lane].state
    failures == (old @schedule).lanes[reply.errand.lane].failures + 1
      and if failures < 8 {
        state == (old @jobs)[reply.errand.lane].state
      } else {
        state is :stuck(_)
      }
  }

  // A failure that retrying won't mend makes the client stuck at once, with its reason.
  claim if old answer is :refused(reason) {
    @jobs[reply.errand.lane].state is :stuck(shown) and shown == reason
  }

  // A wait that the service asks for is taken in full, and only the firm's stops everyone.
  claim if old answer is :over_client_limit(wait) | :failed(_, wait) {
    @schedule.lanes[reply.errand.lane].paused_until >= @schedule.now() + wait
  }

  claim if old answer is :over_firm_limit(wait) {
    @schedule.paused_until >= @schedule.now() + wait
  } else {
    @schedule.paused_until == old @schedule.paused_until
  }

  // It's logged for the next run too, or else this one ends in trouble.
  claim if old answer is :over_client_limit(wait) | :failed(_, wait) and wait > 0s {
    @trouble is not none
      or any RequestLog.add(_, event) returned _ {
        event is :client_pause(client, logged) and client == reply.errand.client and logged == wait
      }
  }

  claim if old answer is :over_firm_limit(wait) {
    @trouble is not none
      or any RequestLog.add(_, event) returned _ { event is :firm_pause(logged) and logged == wait }
  }

  // Whatever happens to one client, the others' jobs and lanes are left as they were, except that
  // their requests are reckoned again if a page changes the size that's expected.
  claim if old answer is :page(_) and @page_size.expected() != (old @page_size).expected() {
    every other in 0..@jobs.size {
      if other != reply.errand.lane {
        identical(@jobs[other], (old @jobs)[other])
          and @schedule.lanes[other].differs_only_in_need((old @schedule).lanes[other])
      }
    }
  } else {
    @has_only_changed(reply.errand.lane, since: old self)
  }

  // So is the token that they share.
  claim every now: MonotonicTime { @tokens.fresh(now) == (old @tokens).fresh(now) }

  // A client that's served may use that token from then on, whoever else is refused it.
  claim if old answer is :totals(_) | :page(_) { not @tokens.was_refused(reply.errand.client) }
  claim every other: Text {
    if other != reply.errand.client {
      @tokens.was_refused(other) == (old @tokens).was_refused(other)
    }
  }

  lane = reply.errand.lane
  arrived_by = reply.arrived_by()
  match take answer {
    :totals(latest) => {
      @tokens.note_success(reply.errand.client, reply.errand.token.number)
      @schedule.end_in_success(lane, arrived_by)
      @jobs[lane].take_totals(latest)
    }
    :page(entries) => {
      @tokens.note_success(reply.errand.client, reply.errand.token.number)
      @schedule.end_in_success(lane, arrived_by)
      count = entries.size
      @jobs[lane].take_page(entries)
      @note_page(count, @jobs[lane].is_mid_month())
    }
    :over_firm_limit(wait) => {
      log("the service says that the firm is over its limit, so all clients wait {wait}")
      @schedule.end_in_firm_pause(lane, arrived_by, wait)
      _ = @remember(:firm_pause(wait))
    }
    :over_client_limit(wait) => @set_back(reply, wait, "the service says that it's over its limit")
    :token_refused => {
      @tokens.note_refusal(reply.errand.client, reply.errand.token.number)
      @set_back(reply, 0s, "the service refused the token")
    }
    :failed(reason, wait) => @set_back(reply, wait, reason)
    :refused(reason) => {
      @schedule.end_in_failure(lane, arrived_by)
      @jobs[lane].give_up(reason)
    }
  }

  @note_progress(lane)
}

spec fn is_answered_or_closed(sent: web.SendResult) -> Bool {
  sent.status() is not none
    or sent is :lost(:no_response | :bad_headers | :stream_reset(_))
    or sent is :not_sent(:refused(_) | :peer_closed)
}

spec fn Run.has_only_changed(self, lane: Size, since: Run) -> Bool {
  @jobs.size == since.jobs.size and every other in 0..@jobs.size {
    if other != lane {
      identical(@jobs[other], since.jobs[other])
        and identical(@schedule.lanes[other], since.schedule.lanes[other])
    }
  }
}

fn Run.note_page(edit self, entries: Size, leaves_month_unfinished: Bool) {
  claim identical(@jobs, old @jobs) and @schedule.differs_only_in_needs(old @schedule)
  claim if @page_size.expected() == (old @page_size).expected() {
    identical(@schedule, old @schedule)
  } else {
    @is_in_step()
  }

  earlier = @page_size.expected()
  @page_size.note_page(entries, leaves_month_unfinished) catch e {
    log("can't save the page size for the next run: {e}")
  }

  if @page_size.expected() != earlier { @reckon_again() }

  // Only a run's first short page can lower it.
  if @page_size.expected() < earlier { @table_timer.note_smaller_pages(@schedule.now()) }
}

fn Run.reckon_again(edit self) {
  claim @is_in_step() and @schedule.differs_only_in_needs(old @schedule)

  for lane in 0..@jobs.size {
    invariant every done in 0..lane { @schedule.lanes[done].need == @need_of(done) }

    @schedule.set_need(lane, @need_of(lane))
  }
}

fn Run.note_progress(edit self, lane: Size) {
  claim @has_only_changed(lane, since: old self)
  claim identical(@jobs, old @jobs) and @schedule.differs_only_in_needs(old @schedule)
  claim @schedule.lanes[lane].need == @need_of(lane)

  // A client is released before it's said to be complete or stuck.
  claim before log(_) { Locks.release(_, (old @jobs)[lane].client.id) called }

  job = @jobs[lane]
  is_newly_sized = @schedule.lanes[lane].need is :sizing and @need_of(lane) is not :sizing
  @schedule.set_need(lane, @need_of(lane))

  release_if_finished(edit @locks, job)
  match job.state {
    :complete(_) => log("{job.client.id} is complete")
    :stuck(reason) => log("{job.client.id} is stuck: {reason}")
    :pulling | :unconfirmed => {}
  }

  if is_newly_sized { @table_timer.note_counts(@schedule) }
}

// `wait` is what the service asked for, if anything, and the next run has to take it too.
fn Run.set_back(edit self, reply: Reply, wait: Duration, reason: Str) {
  claim @schedule.has_counted(reply.errand.lane, reply.arrived_by(), since: old @schedule)

  if wait > 0s { _ = @remember(:client_pause(reply.errand.client, wait)) }

  lane = reply.errand.lane
  @schedule.end_in_failure(lane, reply.arrived_by(), wait)
  if @schedule.lanes[lane].failures >= max_failures {
    return @jobs[lane].give_up("{max_failures} requests in a row failed: {reason}")
  }

  pause = @schedule.lanes[lane].paused_until - @schedule.now()
  log("{@jobs[lane].client.id} waits {pause}: {reason}")
}

fn log(message: Str) { Log.line(system.unquoted_line(message)) }
