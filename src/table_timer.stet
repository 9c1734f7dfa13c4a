// When a pull prints its table, besides the one at its end. A table falls due:
//
// - at the start;
// - once only stalled clients lack their record counts, and again once none does;
// - when a short page lowers the page size;
// - ten minutes after the last one.
//
// Tables that are due together are printed as one.
import ./schedule { Schedule }

const interval = 10m

// Which clients' record counts are in, or never will be. A run only moves down this list.
type Counts = too_few | all_but_stalled | all

pub type TableTimer {
  due_at: MonotonicTime = MonotonicTime.distant_past(),
  counts: Counts = :too_few,
}

pub fn TableTimer.new() -> TableTimer { TableTimer {} }

// A forecast is much better once the first answers have shown the sizes and the service's speed, so
// a table that's due waits for those that are on their way.
pub fn TableTimer.should_print(self, schedule: Schedule) -> Bool {
  @due_at <= schedule.now() and not awaits_a_first_answer(schedule)
}

fn awaits_a_first_answer(schedule: Schedule) -> Bool {
  schedule.lanes.any(
    lane => lane.sent_at is not none
      and lane.speed.answered is :nothing
      and not lane.is_stalled(schedule.now())
  )
}

// A table that's already due needs no alarm, since it's waiting for a change in the schedule.
pub fn TableTimer.next_alarm(self, now: MonotonicTime) -> MonotonicTime {
  if @due_at > now { @due_at } else { MonotonicTime.distant_future() }
}

pub fn TableTimer.note_printed(edit self, now: MonotonicTime) { @due_at = now + interval }

pub fn TableTimer.note_smaller_pages(edit self, now: MonotonicTime) { @due_at = now }

// Call this when a new client has got its counts, or been given up without them.
pub fn TableTimer.note_counts(edit self, schedule: Schedule) {
  latest = counts_in(schedule)
  if Int(latest) > Int(@counts) {
    @counts = latest
    @due_at = schedule.now()
  }
}

fn counts_in(schedule: Schedule) -> Counts {
  if schedule.lanes.all(lane => lane.need is not :sizing) { return :all }
  is_one_coming =
    schedule.lanes.any(lane => lane.need is :sizing and not lane.is_stalled(schedule.now()))
  if is_one_coming { :too_few } else { :all_but_stalled }
}
