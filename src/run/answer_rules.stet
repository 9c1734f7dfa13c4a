// What `Run.receive` claims, with a spec function for each subject. In each, `self` is the run once
// it has taken the answer, and `since` is the run just before.
part of run

spec fn Run.has_counted_request(self, reply: Reply, since: Run) -> Bool {
  lane = reply.errand.lane

  // Once the other end has dealt with a request, it costs the same whatever the answer was.
  counts_from_its_end = if is_answered_or_closed(reply.sent) {
    @schedule.has_counted(lane, reply.ended, since.schedule)
  }

  // One that got no response may still be on its way.
  counts_from_its_timeout = if reply.sent is :timed_out | :canceled(none) | :not_sent(:timed_out) {
    @schedule.has_counted(lane, max(reply.ended, reply.errand.expires), since.schedule)
  }

  counts_from_its_end and counts_from_its_timeout
}

spec fn is_answered_or_closed(sent: web.SendResult) -> Bool {
  sent.status() is not none
    or sent is :lost(:no_response | :bad_headers | :stream_reset(_))
    or sent is :not_sent(:refused(_) | :peer_closed)
}

// Only totals make a client complete, and only once a ledger that matches them has been written.
spec fn Run.has_ledger_if_completed(self, lane: Size, answer: Answer, since: Run) -> Bool {
  if @jobs[lane].state is :complete(_) and since.jobs[lane].state is not :complete(_) {
    answer is :totals(latest)
      and any Archive.write_ledger(_, written) returned _ { written.matches(latest) }
  }
}

// Only failures in a row count toward giving up, and it takes eight. But a failure that retrying
// won't mend makes the client stuck at once, with its reason.
spec fn Run.has_judged_failure(self, lane: Size, answer: Answer, since: Run) -> Bool {
  failures = @schedule.lanes[lane].failures
  state = @jobs[lane].state
  match answer {
    :totals(_) | :page(_) => failures == 0
    :failed(_, _) | :over_client_limit(_) | :token_refused => failures
        == since.schedule.lanes[lane].failures + 1
      and if failures < 8 { state == since.jobs[lane].state } else { state is :stuck(_) }
    :refused(reason) => state is :stuck(shown) and shown == reason
    :over_firm_limit(_) => true
  }
}

// A wait that the service asks for is taken in full, and only the firm's stops everyone.
spec fn Run.has_taken_wait(self, lane: Size, answer: Answer, since: Run) -> Bool {
  client_waits = if answer is :over_client_limit(wait) | :failed(_, wait) {
    @schedule.lanes[lane].paused_until >= @schedule.now() + wait
  }

  client_waits
    and if answer is :over_firm_limit(wait) {
      @schedule.paused_until >= @schedule.now() + wait
    } else {
      @schedule.paused_until == since.schedule.paused_until
    }
}

// Whether any wait that the answer asks for has been logged for the next run.
spec fn has_logged_wait(client: Text, answer: Answer) -> Bool {
  match answer {
    :over_client_limit(wait) | :failed(_, wait) => if wait > 0s {
      any RequestLog.add(_, event) returned _ {
        event is :client_pause(paused, logged) and paused == client and logged == wait
      }
    }
    :over_firm_limit(wait) => any RequestLog.add(_, event) returned _ {
      event is :firm_pause(logged) and logged == wait
    }
    :totals(_) | :page(_) | :token_refused | :refused(_) => true
  }
}

// Whatever happens to one client, the others' jobs and lanes are left as they were, except that
// their requests are reckoned again if a page changes the size that's expected.
spec fn Run.has_left_others_alone(self, lane: Size, answer: Answer, since: Run) -> Bool {
  if answer is :page(_) and @page_size.expected() != since.page_size.expected() {
    every other in 0..@jobs.size {
      if other != lane {
        identical(@jobs[other], since.jobs[other])
          and @schedule.lanes[other].differs_only_in_need(since.schedule.lanes[other])
      }
    }
  } else {
    @has_only_changed(lane, since)
  }
}

spec fn Run.has_only_changed(self, lane: Size, since: Run) -> Bool {
  @jobs.size == since.jobs.size and every other in 0..@jobs.size {
    if other != lane {
      identical(@jobs[other], since.jobs[other])
        and identical(@schedule.lanes[other], since.schedule.lanes[other])
    }
  }
}

// The token that the clients share is kept. One that's served may use it from then on, whoever else
// is refused it.
spec fn Run.has_kept_token(self, client: Text, answer: Answer, since: Run) -> Bool {
  is_same_token = every now: MonotonicTime { @tokens.fresh(now) == since.tokens.fresh(now) }
  serves_client = if answer is :totals(_) | :page(_) { not @tokens.was_refused(client) }
  serves_others_as_before = every other: Text {
    if other != client {
      @tokens.was_refused(other) == since.tokens.was_refused(other)
    }
  }

  is_same_token and serves_client and serves_others_as_before
}
