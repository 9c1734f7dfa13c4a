// The table that says where each client stands.
import time { Timestamp }
import unicode
import ./forecast { Estimate }
import ./job { Job }
import ./quota { Positive }
import ./schedule { Schedule }

pub fn render(jobs: [Job], schedule: Schedule, page_size: Positive, now: Moment) -> Text {
  var rows: List<List<Text>> = [["CLIENT", "DEADLINE", "REQUESTS", "STATUS"]]
  for lane, estimate in forecast.estimates(schedule) {
    job = jobs[lane]
    rows.push([
      job.client.id,
      shown(job.client.deadline),
      requests_left(job, page_size),
      status(job, estimate, now),
    ])
  }

  complete = jobs.count(job => job.state is :complete(_))
  "{complete} of {jobs.size} complete at {shown(now)}\n"
    + unicode.format_table(rows, [:left, :left, :right])
}

fn requests_left(job: Job, page_size: Positive) -> Text {
  match job.need(page_size) {
    :sizing => "?"
    :requests(left) | :recount(left) => "{left}"
    :recheck | :deferred_recheck => "1"
    :nothing => "-"
  }
}

fn status(job: Job, estimate: Estimate, now: Moment) -> Text {
  match job.state {
    :complete(none) => "complete"
    :complete(some(tally)) if tally.is_empty() => "complete, signed-off months unchanged"
    :complete(some(tally)) => "complete, changed since sign-off: {tally}"
    :stuck(reason) => "stuck: {reason}"
    :pulling => expectation(estimate, now, job.client.deadline)
    :unconfirmed => "saved earlier, recheck {expectation(estimate, now, job.client.deadline)}"
  }
}

fn expectation(estimate: Estimate, now: Moment, deadline: Moment) -> Text {
  (words, at) = match estimate {
    :done_in(wait) => ("expected", now + wait)
    :more_than(wait) => ("expected after", now + wait)
  }

  "{words} {shown(at)}{if at > deadline { " (late)" } else { "" }}"
}

pub fn shown(moment: Moment) -> Text { Timestamp.of(moment.round_down(1s)).text() }
