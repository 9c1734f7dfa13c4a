// One pull, from its start to its end. One task owns all the state, and hands each request to a
// worker, so that it never waits for any one client, or for a token that only one client needs.
// This file has that state, and each part does one job with it.
part run/recall, run/sending, run/answers, run/answer_rules, run/pages

import queue
import system
import tasks
import web
import ./archive { Archive }
import ./books { Answer, Books }
import ./job { Job }
import ./locks { Locks }
import ./page_size { PageSize }
import ./plan { Plan }
import ./quota { Window }
import ./report
import ./request_log { Event, Record, RequestLog }
import ./schedule { Need, Schedule }
import ./table_timer { TableTimer }
import ./tokens { Renewal, Token, TokenServer, Tokens }
import ./workers { Done, Errand, Replies, Reply, Work, replies }

// Logged requests are kept for a limit with this period, in case a later plan has one.
const min_logged_period = 24h

pub type Run {
  // A client has the same position in `jobs` as among the schedule's lanes.
  pub readonly jobs: List<Job>,
  pub readonly schedule: Schedule,
  pub readonly trouble: Text? = none,  // why no more requests can be sent for anyone
  tokens: Tokens = Tokens(),
  page_size: PageSize,
  request_log: RequestLog,
  locks: Locks,
  stop_at: MonotonicTime,  // no request is sent after this
  table_timer: TableTimer = TableTimer(),
}
  claim @jobs.size == @schedule.lanes.size
  claim are_by_deadline(@jobs)

  // No client is dropped or changes lanes, and no count is lost.
  claim every method {
    @schedule.carries_on(old @schedule)
      and every lane in 0..@jobs.size { @jobs[lane].client == (old @jobs)[lane].client }
  }

  // `set_back` leaves this to `note_progress`, and `pull_from` ends with the next run's needs.
  claim every method except [set_back, pull_from] {
    if (old self).is_in_step() { @is_in_step() }
  }

spec fn are_by_deadline(jobs: [Job]) -> Bool {
  every later in 0..jobs.size {
    every earlier in 0..later { jobs[earlier].client.deadline <= jobs[later].client.deadline }
  }
}

// Each lane asks for what its client's job needs, at the page size that's now expected.
spec fn Run.is_in_step(self) -> Bool {
  every lane in 0..@jobs.size { @schedule.lanes[lane].need == @need_of(lane) }
}

fn Run.need_of(self, lane: Size) -> Need { @jobs[lane].need(@page_size.expected()) }

pub fn Run.new(plan: Plan, folder: Path, time_limit: Duration) -> Run {
  claim if succeeds {
    result.schedule.has_limits(plan.firm_limit, plan.client_limit)
  }

  claim if succeeds {
    result.jobs.map(job => job.client) == plan.clients_by_deadline() and result.is_in_step()
  }

  claim if succeeds {
    last RequestLog.read returned logged
      and last Clock.now returned date
      and result.has_recalled(logged, date)
  }

  // Whatever this plan's periods are, the log still serves a later one with periods of up to a day.
  claim if succeeds {
    last RequestLog.read returned logged
      and last Clock.now returned date
      and every RequestLog.rewrite(_, kept) returned _ {
        request_log.has_same_requests(kept, logged, date, within: 24h + 30s)
      }
  }

  // It reads nothing in the folder until it has its clients and the quota.
  claim before jobs_by_deadline(_, _, _) {
    any Locks.for_pull(_, ids) returned _ { ids == plan.clients.map(client => client.id) }
  }

  claim before RequestLog.recover(_, _, _) {
    Locks.for_pull returned _ and Locks.release never called
  }

  claim never uses Locks.release except [release_if_finished]

  locks = Locks.for_pull(folder, plan.clients.map(client => client.id))
  jobs = jobs_by_deadline(plan, folder, Clock.now())
  page_size = PageSize(folder, plan.page_size)
  needs = jobs.map(job => job.need(page_size.expected()))

  // The date is read first, so that a delay between the two can't make a request look older.
  now = Clock.now()
  schedule = Schedule(plan.firm_limit, plan.client_limit, needs, Clock.monotonic())
  stop_at = schedule.now() + time_limit
  var run = Run { jobs, schedule, page_size, request_log: RequestLog(folder), locks, stop_at }

  longest_period = max(plan.firm_limit.period(), plan.client_limit.period())
  lifetime = books.timeout + max(longest_period, min_logged_period)
  run.recall_all(run.request_log.recover(now, lifetime), now)

  // A client whose files can't be read is stuck from the start.
  for job in run.jobs { release_if_finished(edit run.locks, job) }
  run
}

fn release_if_finished(edit locks: Locks, job: Job) {
  claim (Locks.release called) == (job.state is :complete(_) | :stuck(_))
  claim before Locks.release(_, id) { id == job.client.id }

  if job.state is :pulling | :unconfirmed { return }
  locks.release(job.client.id) catch e {
    log("{job.client.id} stays in use until this run ends: {e}")
  }
}

fn jobs_by_deadline(plan: Plan, folder: Path, start: Moment) -> List<Job> {
  claim result.map(job => job.client) == plan.clients_by_deadline() and are_by_deadline(result)

  plan.clients_by_deadline().map(client => Job(plan, client, folder, start))
}

pub fn Run.pull_from(edit self, service: Books, token_server: TokenServer) {
  proved require @is_in_step()
  claim never uses Books.send except [workers.send_errand]
  claim never uses Locks.release except [release_if_finished]

  // Each client has one request at a time, as does the token server, so neither queue can fill up.
  capacity = @jobs.size + 1
  with Replies = queue.Queue<Done>.new(capacity) {
    queue.Queue<Work>.new(capacity).feed_workers(
      max_tasks: tasks.unlimited,
      hand_out => @coordinate(service, hand_out),
      work => workers.do_work(service, token_server, work),
    )
  }

  // From here on, a forecast is about the next run, which starts from what's saved.
  for lane, edit job in @jobs {
    job.interrupt()
    @schedule.set_need(lane, job.need_on_restart(@page_size.expected(), Clock.now()))
  }
}

pub fn Run.report(self) -> Text {
  report.render(@jobs, @schedule, @page_size.expected(), Clock.now())
}

// If this fails, a restart could exceed the limits, so nothing more is sent.
fn Run.remember(edit self, take event: Event) -> Bool {
  @request_log.add(event) catch e {
    @trouble = "can't keep count of the requests: {e}"
    return false
  }

  true
}

fn log(message: Str) { Log.line(system.unquoted_line(message)) }
