// Acts on each answer from the bookkeeping service.
part of run

// A client is given up after this many failed requests in a row.
const max_failures = 8

fn Run.receive(edit self, reply: Reply, take answer: Answer) {
  require reply.errand.lane < @jobs.size

  // answer_rules.stet says what each of these means.
  claim @has_counted_request(reply, since: old self)
  claim @has_ledger_if_completed(reply.errand.lane, old answer, since: old self)
  claim @has_judged_failure(reply.errand.lane, old answer, since: old self)
  claim @has_taken_wait(reply.errand.lane, old answer, since: old self)
  claim @trouble is not none or has_logged_wait(reply.errand.client, old answer)
  claim @has_left_others_alone(reply.errand.lane, old answer, since: old self)
  claim @has_kept_token(reply.errand.client, old answer, since: old self)

  lane = reply.errand.lane
  arrived_by = reply.arrived_by()
  match take answer {
    :totals(latest) => {
      @tokens.note_success(reply.errand.client, reply.errand.token.number)
      @schedule.end_in_success(lane, arrived_by)
      @jobs[lane].take_totals(latest)
    }
    :page(entries) => {
      @tokens.note_success(reply.errand.client, reply.errand.token.number)
      @schedule.end_in_success(lane, arrived_by)
      count = entries.size
      @jobs[lane].take_page(entries)
      @note_page(count, @jobs[lane].is_mid_month())
    }
    :over_firm_limit(wait) => {
      log("the service says that the firm is over its limit, so all clients wait {wait}")
      @schedule.end_in_firm_pause(lane, arrived_by, wait)
      _ = @remember(:firm_pause(wait))
    }
    :over_client_limit(wait) => @set_back(reply, wait, "the service says that it's over its limit")
    :token_refused => {
      @tokens.note_refusal(reply.errand.client, reply.errand.token.number)
      @set_back(reply, 0s, "the service refused the token")
    }
    :failed(reason, wait) => @set_back(reply, wait, reason)
    :refused(reason) => {
      @schedule.end_in_failure(lane, arrived_by)
      @jobs[lane].give_up(reason)
    }
  }

  @note_progress(lane)
}

// `wait` is what the service asked for, if anything, and the next run has to take it too.
fn Run.set_back(edit self, reply: Reply, wait: Duration, reason: Str) {
  claim @schedule.has_counted(reply.errand.lane, reply.arrived_by(), since: old @schedule)

  if wait > 0s { _ = @remember(:client_pause(reply.errand.client, wait)) }

  lane = reply.errand.lane
  @schedule.end_in_failure(lane, reply.arrived_by(), wait)
  if @schedule.lanes[lane].failures >= max_failures {
    return @jobs[lane].give_up("{max_failures} requests in a row failed: {reason}")
  }

  pause = @schedule.lanes[lane].paused_until - @schedule.now()
  log("{@jobs[lane].client.id} waits {pause}: {reason}")
}

fn Run.note_progress(edit self, lane: Size) {
  claim @has_only_changed(lane, since: old self)
  claim identical(@jobs, old @jobs) and @schedule.differs_only_in_needs(old @schedule)
  claim @schedule.lanes[lane].need == @need_of(lane)

  // A client is released before it's said to be complete or stuck.
  claim before log(_) { Locks.release(_, (old @jobs)[lane].client.id) called }

  job = @jobs[lane]
  is_newly_sized = @schedule.lanes[lane].need is :sizing and @need_of(lane) is not :sizing
  @schedule.set_need(lane, @need_of(lane))

  release_if_finished(edit @locks, job)
  match job.state {
    :complete(_) => log("{job.client.id} is complete")
    :stuck(reason) => log("{job.client.id} is stuck: {reason}")
    :pulling | :unconfirmed => {}
  }

  if is_newly_sized { @table_timer.note_counts(@schedule) }
}
