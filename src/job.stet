// Joins one client's pull to its files. Whatever goes wrong here stops this client alone.
import io
import ./archive { Archive }
import ./changes { Tally }
import ./ledger { Entry, Totals }
import ./plan { Client, Plan }
import ./pull { Pull, Query }
import ./quota { Positive }
import ./schedule { Need }
import ./sign_off { SignOffFile }

// A ledger that matched more recently is rechecked last, so that short runs get on with the rest.
const recent = 10m

pub type State =
  | pulling
  | unconfirmed  // an earlier run saved a ledger, which this run hasn't checked yet
  | complete(since_sign_off: Tally?)  // none if none of the period's months is signed off
  | stuck(reason: Text)

type Step = asked_for_totals | asked_for_page | got_totals | got_page

pub type Job {
  pub readonly client: Client,
  pub readonly state: State = :pulling,
  pull: Pull,
  archive: Archive,
  sign_off_file: SignOffFile,
  run_start: Moment,
  matched_at: Moment? = none,  // when its ledger was last found to match the service's totals
  has_totals: Bool = false,  // that this run got, since an earlier run's may be out of date
  awaited: Query? = none,  // the last thing that was asked for, until its answer is taken
  steps: ProofOnly<List<Step>> = proof_only([]),  // of this run
}
  claim if @awaited is some(:totals) { @steps.last() is some(:asked_for_totals) }
  claim if @has_totals { @steps.has(:got_totals) }

  // A client is only complete on totals that this run asked for after it took its last page.
  claim if @state is :complete(_) {
    @awaited is none and @steps is [.., :asked_for_totals, :got_totals]
  }

  claim every method except [take_totals] {
    if @state is :complete(_) { old @state is :complete(_) }
  }

// Takes up from what earlier runs saved in `folder`.
pub fn Job.new(plan: Plan, client: Client, folder: Path, run_start: Moment) -> Job {
  claim result.client == client

  archive = Archive(folder, client.id, plan.first_month, plan.last_month)
  sign_off_file = SignOffFile(folder, client.id)
  var job = Job { client, pull: Pull(none, []), archive, sign_off_file, run_start }
  job.resume(plan) catch e { job.give_up("{e}") }
  job
}

fn Job.resume(edit self, plan: Plan) {
  verified = plan.months().filter_map(month => @archive.load_month(month)?.totals)
  saved = @archive.load_totals()
  @pull = Pull(saved?.months, verified)
  @matched_at = saved?.matched_at
  if @archive.has_ledger() { @state = :unconfirmed }
}

pub fn Job.need(self, page_size: Positive) -> Need {
  claim (result is :nothing) == (@state is :complete(_) | :stuck(_))

  // Only a saved ledger that matched in the ten minutes before the run loses its place in line.
  claim (result is :deferred_recheck)
    == (@state is :unconfirmed and @matched_at is some(at) and 0s <= @run_start - at < 10m)

  // Room is only limited to the requests left if those go by totals that this run got.
  claim if result is :requests(_) { @steps.has(:got_totals) }

  match @state {
    :pulling => match @pull.requests_left(page_size) {
      none => :sizing
      some(left) => if @has_totals { :requests(left) } else { :recount(left) }
    }
    :unconfirmed => recheck_of(@matched_at, @run_start)
    :complete(_) | :stuck(_) => :nothing
  }
}

// What a run that started now would find, which includes a recheck of a ledger that's complete.
pub fn Job.need_on_restart(self, page_size: Positive, now: Moment) -> Need {
  if @state is :unconfirmed | :complete(_) {
    recheck_of(@matched_at, now)
  } else {
    @need(page_size)
  }
}

fn recheck_of(matched_at: Moment?, run_start: Moment) -> Need {
  is_recent = matched_at is some(at) and 0s <= run_start - at < recent
  if is_recent { :deferred_recheck } else { :recheck }
}

// Returns what to ask for next. From then on, only an answer of that kind is taken.
pub fn Job.ask(edit self) -> Query {
  require @state is not :complete(_)
  claim every page_size: Positive { @need(page_size) == (old self).need(page_size) }

  query = @pull.next_query()
  @awaited = query
  @steps =
    proof_only(@steps + [if query is :totals { Step.asked_for_totals } else { :asked_for_page }])
  query
}

pub fn Job.has_changes(self) -> Bool { @state is :complete(some(tally)) and not tally.is_empty() }

pub fn Job.is_mid_month(self) -> Bool { @pull.is_mid_month() }

pub fn Job.interrupt(edit self) {
  @pull.interrupt()
  @has_totals = false
}

pub fn Job.give_up(edit self, reason: Str) { @state = :stuck(reason) }

pub fn Job.take_totals(edit self, latest: [Totals]) {
  require @awaited is some(:totals)

  @awaited = none
  @has_totals = true
  @steps = proof_only(@steps + [Step.got_totals])
  @state = @settle(latest) catch e { :stuck("{e}") }
}

fn Job.settle(edit self, latest: [Totals]) -> State {
  // A client is only called complete once a ledger for these very totals has been saved.
  claim if succeeds and result is :complete(_) { Archive.save_ledger(_, latest) returned some(_) }

  // Nor is it if its sign-off couldn't be used.
  claim if succeeds and result is :complete(_) { SignOffFile.load returned _ }

  // Only such a ledger is recorded as having matched.
  claim before Archive.save_matched_at(_, matched, _) {
    Archive.save_ledger(_, matched) returned some(_)
  }

  now = Clock.now()
  @archive.save_totals(latest)
  match @pull.take_totals(latest) {
    :up_to_date => if @archive.save_ledger(latest) is some(saved) {
      @archive.save_matched_at(latest, now)
      @matched_at = now
      signed = @sign_off_file.load()
      :complete(signed.compare(saved)?.tally())
    } else {
      :stuck("its saved months were altered during the run")
    }
    :outdated => :pulling
    :does_not_add_up(month) => :stuck("the entries for {month} don't match the service's totals")
    :keeps_changing(month) => :stuck("{month} keeps being edited")
  }
}

pub fn Job.take_page(edit self, take page: List<Entry>) {
  require @awaited is some(:entries(_, _))

  // Each month is saved as soon as it's verified, or else the client is stuck.
  claim @state is :stuck(_)
    or after Pull.take_page(_, _) returned some(verified) {
      Archive.save_month(_, verified) returned _
    }

  @awaited = none
  @steps = proof_only(@steps + [Step.got_page])
  month = @pull.take_page(page) else return
  @archive.save_month(month) catch e { @give_up("{e}") }
}
