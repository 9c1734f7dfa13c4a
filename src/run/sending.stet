// The loop of a pull, which takes each reply, and then sends the next request or waits until it
// can.
part of run

fn Run.coordinate(edit self, service: Books, hand_out: fn(take Work) -> Bool) {
  proved require @is_in_step()

  // Everyone would wait for a call that was made from here.
  claim never uses network except [hand_out]

  loop {
    invariant @is_in_step()

    if tasks.is_canceled() { fail NoAnswer {} }
    @schedule.advance(Clock.monotonic())
    if @is_over() { return }

    // Replies come first, since one may say that a limit has been reached.
    if queue.try_pop(replies) is :ok(done) {
      match done {
        :reply(reply) =>
          @receive(reply, service.interpret(reply.errand.query, reply.sent, Clock.now()))
        :renewal(renewal) => @end_renewal(renewal)
      }
    } else if not @is_sending() {
      @wait_for_change()
    } else if @tokens.should_renew(@schedule.now(), has_request: @schedule.next() is not none) {
      @tokens.start_renewal()
      if not hand_out(:renewal) { fail NoAnswer {} }
    } else if @schedule.next() is some(lane) {
      if @tokens.for_client(@jobs[lane].client.id, @schedule.now()) is some(token) {
        if @next_errand(token) is some(errand) and not hand_out(:errand(errand)) {
          fail NoAnswer {}
        }

        @report_if_due()
      } else {
        @wait_for_token(lane)
      }
    } else {
      @wait_for_change()
    }
  }
}

fn Run.is_sending(self) -> Bool {
  @trouble is none and @schedule.has_work() and @schedule.now() < @stop_at
}

// There's no point in waiting for quota that only comes after the time limit.
fn Run.is_over(self) -> Bool {
  if @schedule.firm.in_flight > 0 { return false }
  not @is_sending() or (@schedule.next() is none and @schedule.next_change() >= @stop_at)
}

fn Run.next_errand(edit self, token: Token) -> Errand? {
  proved require @is_in_step()
  proved require @trouble is none and @schedule.now() < @stop_at

  // A request only goes out in its client's turn, and once a restart would know of it.
  claim if result is some(errand) {
    Schedule.start_next returned errand.lane
      and any RequestLog.add(_, event) returned _ {
        event is :request(logged) and logged == errand.client
      }
  }

  claim if result is some(errand) {
    job = @jobs[errand.lane]
    errand.client == job.client.id and job.state is :pulling | :unconfirmed
  }

  // A later deadline only goes first for a new client's counts, or ahead of a deferred recheck.
  claim if result is some(errand) and (old self).need_of(errand.lane) is not :sizing {
    every lane, job in old @jobs {
      if job.client.deadline < @jobs[errand.lane].client.deadline
          and (old @schedule).may_send(lane) {
        (old self).need_of(lane) is :deferred_recheck
      }
    }
  }

  client = @jobs[try @schedule.next()].client.id
  if not @remember(:request(client)) { return none }
  lane = try @schedule.start_next()
  Errand { lane, client, query: @jobs[lane].ask(), token, expires: @schedule.now() + books.timeout }
}

fn Run.wait_for_token(edit self, lane: Size) {
  // While there's a token, only the client that was refused it waits for another.
  claim if (old @tokens).fresh((old @schedule).now()) is not none {
    @schedule.paused_until == old @schedule.paused_until
      and @has_only_changed(lane, since: old self)
      and queue.wait_for_item never called
  }

  until_retry = @tokens.retry_at - @schedule.now()
  if @tokens.fresh(@schedule.now()) is not none {
    @schedule.pause_client(lane, max(until_retry, 1s))
  } else if @tokens.is_renewing {
    _ = queue.wait_for_item(replies)
  } else {
    @schedule.pause_firm(until_retry)
  }
}

fn Run.end_renewal(edit self, renewal: Renewal) {
  @tokens.end_renewal(renewal, @schedule.now()) catch failure {
    match failure {
      :try_again(wait, reason) =>
        log("the token server failed, and will be asked again in {wait}: {reason}")
      :hopeless(reason) => @trouble = "can't get an access token: {reason}"
    }
  }
}

fn Run.wait_for_change(edit self) {
  @report_if_due()
  wake_at = min(@schedule.next_change(), @table_timer.next_alarm(@schedule.now()))
  _ = tasks.limit_waits(wake_at - Clock.monotonic(), () => queue.wait_for_item(replies))
}

// Once nothing more is sent, the next table is the one at the end.
fn Run.report_if_due(edit self) {
  if @table_timer.should_print(@schedule) and @is_sending() {
    Console.print(@report())
    @table_timer.note_printed(@schedule.now())
  }
}
