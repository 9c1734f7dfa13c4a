// Acts on each answer from the bookkeeping service.
part of run

// A client is given up after this many failed requests in a row.
const max_failures = 8

fn Run.receive(edit self, reply: Reply, take answer: Answer) {
  require reply.errand.lane < @jobs.size

  // Once the other end has dealt with a request, it costs the same whatever the answer was.
  claim if is_answered_or_closed(reply.sent) {
    @schedule.has_counted(reply.errand.lane, reply.ended, since: old @schedule)
  }

  // One that got no response may still be on its way.
  claim if reply.sent is :timed_out | :canceled(none) | :not_sent(:timed_out) {
    @schedule.has_counted(
      reply.errand.lane,
      max(reply.ended, reply.errand.expires),
      since: old @schedule,
    )
  }

  // Only totals make a client complete, and only once a ledger that matches them has been written.
  claim if @jobs[reply.errand.lane].state is :complete(_)
      and (old @jobs)[reply.errand.lane].state is not :complete(_) {
    old answer is :totals(latest)
      and any Archive.write_ledger(_, written) returned _ { written.matches(latest) }
  }

  // Only failures in a row count toward giving up, and it takes eight.
  claim if old answer is :totals(_) | :page(_) { @schedule.lanes[reply.errand.lane].failures == 0 }
  claim if old answer is :failed(_, _) | :over_client_limit(_) | :token_refused {
    failures = @schedule.lanes[reply.errand.lane].failures
    state = @jobs[reply.errand.lane].state
    failures == (old @schedule).lanes[reply.errand.lane].failures + 1
      and if failures < 8 {
        state == (old @jobs)[reply.errand.lane].state
      } else {
        state is :stuck(_)
      }
  }

  // A failure that retrying won't mend makes the client stuck at once, with its reason.
  claim if old answer is :refused(reason) {
    @jobs[reply.errand.lane].state is :stuck(shown) and shown == reason
  }

  // A wait that the service asks for is taken in full, and only the firm's stops everyone.
  claim if old answer is :over_client_limit(wait) | :failed(_, wait) {
    @schedule.lanes[reply.errand.lane].paused_until >= @schedule.now() + wait
  }

  claim if old answer is :over_firm_limit(wait) {
    @schedule.paused_until >= @schedule.now() + wait
  } else {
    @schedule.paused_until == old @schedule.paused_until
  }

  // It's logged for the next run too, or else this one ends in trouble.
  claim if old answer is :over_client_limit(wait) | :failed(_, wait) and wait > 0s {
    @trouble is not none
      or any RequestLog.add(_, event) returned _ {
        event is :client_pause(client, logged) and client == reply.errand.client and logged == wait
      }
  }

  claim if old answer is :over_firm_limit(wait) {
    @trouble is not none
      or any RequestLog.add(_, event) returned _ { event is :firm_pause(logged) and logged == wait }
  }

  // Whatever happens to one client, the others' jobs and lanes are left as they were, except that
  // their requests are reckoned again if a page changes the size that's expected.
  claim if old answer is :page(_) and @page_size.expected() != (old @page_size).expected() {
    every other in 0..@jobs.size {
      if other != reply.errand.lane {
        identical(@jobs[other], (old @jobs)[other])
          and @schedule.lanes[other].differs_only_in_need((old @schedule).lanes[other])
      }
    }
  } else {
    @has_only_changed(reply.errand.lane, since: old self)
  }

  // So is the token that they share.
  claim every now: MonotonicTime { @tokens.fresh(now) == (old @tokens).fresh(now) }

  // A client that's served may use that token from then on, whoever else is refused it.
  claim if old answer is :totals(_) | :page(_) { not @tokens.was_refused(reply.errand.client) }
  claim every other: Text {
    if other != reply.errand.client {
      @tokens.was_refused(other) == (old @tokens).was_refused(other)
    }
  }

  lane = reply.errand.lane
  arrived_by = reply.arrived_by()
  match take answer {
    :totals(latest) => {
      @tokens.note_success(reply.errand.client, reply.errand.token.number)
      @schedule.end_in_success(lane, arrived_by)
      @jobs[lane].take_totals(latest)
    }
    :page(entries) => {
      @tokens.note_success(reply.errand.client, reply.errand.token.number)
      @schedule.end_in_success(lane, arrived_by)
      count = entries.size
      @jobs[lane].take_page(entries)
      @note_page(count, @jobs[lane].is_mid_month())
    }
    :over_firm_limit(wait) => {
      log("the service says that the firm is over its limit, so all clients wait {wait}")
      @schedule.end_in_firm_pause(lane, arrived_by, wait)
      _ = @remember(:firm_pause(wait))
    }
    :over_client_limit(wait) => @set_back(reply, wait, "the service says that it's over its limit")
    :token_refused => {
      @tokens.note_refusal(reply.errand.client, reply.errand.token.number)
      @set_back(reply, 0s, "the service refused the token")
    }
    :failed(reason, wait) => @set_back(reply, wait, reason)
    :refused(reason) => {
      @schedule.end_in_failure(lane, arrived_by)
      @jobs[lane].give_up(reason)
    }
  }

  @note_progress(lane)
}

// `wait` is what the service asked for, if anything, and the next run has to take it too.
fn Run.set_back(edit self, reply: Reply, wait: Duration, reason: Str) {
  claim @schedule.has_counted(reply.errand.lane, reply.arrived_by(), since: old @schedule)

  if wait > 0s { _ = @remember(:client_pause(reply.errand.client, wait)) }

  lane = reply.errand.lane
  @schedule.end_in_failure(lane, reply.arrived_by(), wait)
  if @schedule.lanes[lane].failures >= max_failures {
    return @jobs[lane].give_up("{max_failures} requests in a row failed: {reason}")
  }

  pause = @schedule.lanes[lane].paused_until - @schedule.now()
  log("{@jobs[lane].client.id} waits {pause}: {reason}")
}

fn Run.note_progress(edit self, lane: Size) {
  claim @has_only_changed(lane, since: old self)
  claim identical(@jobs, old @jobs) and @schedule.differs_only_in_needs(old @schedule)
  claim @schedule.lanes[lane].need == @need_of(lane)

  // A client is released before it's said to be complete or stuck.
  claim before log(_) { Locks.release(_, (old @jobs)[lane].client.id) called }

  job = @jobs[lane]
  is_newly_sized = @schedule.lanes[lane].need is :sizing and @need_of(lane) is not :sizing
  @schedule.set_need(lane, @need_of(lane))

  release_if_finished(edit @locks, job)
  match job.state {
    :complete(_) => log("{job.client.id} is complete")
    :stuck(reason) => log("{job.client.id} is stuck: {reason}")
    :pulling | :unconfirmed => {}
  }

  if is_newly_sized { @table_timer.note_counts(@schedule) }
}

spec fn is_answered_or_closed(sent: web.SendResult) -> Bool {
  sent.status() is not none
    or sent is :lost(:no_response | :bad_headers | :stream_reset(_))
    or sent is :not_sent(:refused(_) | :peer_closed)
}

spec fn Run.has_only_changed(self, lane: Size, since: Run) -> Bool {
  @jobs.size == since.jobs.size and every other in 0..@jobs.size {
    if other != lane {
      identical(@jobs[other], since.jobs[other])
        and identical(@schedule.lanes[other], since.schedule.lanes[other])
    }
  }
}
