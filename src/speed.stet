// How fast the service answers. Three things depend on that, and each has its own measure.
//
//     when an answer is overdue       `overdue_at`      goes by the client's average
//     how much room a client keeps    `time_for_room`   goes by its pace, or the quickest answer
//     when a client will be finished  `time_to_expect`  goes by its average, or the service's
//
// A client's first answer is its totals, which may take much longer than a page. So until it has
// had another, the last two go by the service as a whole.

// Over all of the run's clients.
pub type ServiceSpeed {
  average: Duration = 0s,  // a moving one, or 0s before the first answer
  quickest: Duration? = none,
}

pub fn ServiceSpeed.new() -> ServiceSpeed { ServiceSpeed {} }

pub fn ServiceSpeed.note_answer(edit self, taken: Duration) {
  @average = moving_average(@average, taken)
  @quickest = min(@quickest else taken, taken)
}

// What a client has been sent in this run, leaving out failures.
pub type Answered = nothing | first_totals | more

pub type ClientSpeed {
  pub readonly answered: Answered = :nothing,
  pub readonly average: Duration = 0s,  // a moving one, or 0s before the first answer

  // The lesser of that average and its last answer's time. Its first totals only set this if they
  // were overdue, so that a slow client doesn't hold up the others for a second answer.
  pace: Duration? = none,
}

pub fn ClientSpeed.new() -> ClientSpeed { ClientSpeed {} }

pub fn ClientSpeed.note_answer(edit self, sent_at: MonotonicTime, answered_at: MonotonicTime) {
  taken = answered_at - sent_at
  was_overdue = @overdue_at(sent_at) <= answered_at
  @answered = if @answered is :nothing { :first_totals } else { :more }
  @average = moving_average(@average, taken)
  if @answered is :more or was_overdue { @pace = min(taken, @average) }
}

pub fn ClientSpeed.overdue_at(self, sent_at: MonotonicTime) -> MonotonicTime {
  sent_at + 2s + @average * 2
}

// This errs on the quick side, since a client that keeps too little room may lose a whole window.
// But if each client with no pace were taken to be instant, each could keep all the room, and a
// slow service would get its rechecks one at a time.
pub fn ClientSpeed.time_for_room(self, service: ServiceSpeed) -> Duration {
  @pace else service.quickest else 0s
}

pub fn ClientSpeed.time_to_expect(self, service: ServiceSpeed) -> Duration {
  if @answered is :more { @average } else { service.average }
}

fn moving_average(so_far: Duration, latest: Duration) -> Duration {
  if so_far == 0s { latest } else { (so_far * 3 + latest) / 4 }
}
