// month-end PLAN FOLDER [--for TIME | --sign-off ID | --changes ID [--by-account]]
//
// BOOKS_URL and TOKEN_URL say where the two servers are, and TOKEN_CLIENT_ID and
// TOKEN_CLIENT_SECRET are the firm's credentials for the second. Only a pull needs them.
import cli
import client
import error
import io
import settings
import system
import web
import ./books { Books }
import ./locks { Locks }
import ./plan { Plan }
import ./review { Review }
import ./run { Run }
import ./sign_off { SignOffFile }
import ./tokens { TokenServer }

// An error's headers may ask for a wait, so every call keeps them even if the body breaks off.
claim before web.Client.send(_, _, asked) { asked.truncate_body }

// Pulls each client's ledger within the service's request limits, most urgent first.
data Options {
  plan: cli.File,          // a JSON file of the months, limits, clients and deadlines
  folder: cli.File,        // where ledgers and progress are saved
  time_limit: Duration?,   // stop after this long, such as 30m, and say when to expect the rest
  sign_off: cli.AnyText?,  // record this client's saved ledger as the one to work from
  changes: cli.AnyText?,   // list how this client's saved ledger differs from its sign-off
  by_account: Bool,        // with --changes, list the differences in each account's monthly sums
}
  where sign_off is none or changes is none, "--sign-off can't be given with --changes",
    sign_off is none or time_limit is none, "--sign-off can't be given with --for",
    changes is none or time_limit is none, "--changes can't be given with --for",
    changes is not none or not by_account, "--by-account needs --changes"

Options is cli.Cli {
  plan as "PLAN", folder as "FOLDER", time_limit as "--for TIME"
  sign_off as "--sign-off ID", changes as "--changes ID"
}

table Outcome     | exit_code: u8 {
  success         | 0
  out_of_time     | 1
  cannot_start    | 2
  needs_attention | 3
  changed         | 4
}

fn pull_ledgers(options: Options) -> Outcome {
  wanted = settings.json_file<Plan>(options.plan.path())
  books_url = server_address("BOOKS_URL", settings.url("BOOKS_URL"))
  token_url = server_address("TOKEN_URL", settings.url("TOKEN_URL"))
  firm_id = settings.text("TOKEN_CLIENT_ID") else fail error.other("TOKEN_CLIENT_ID isn't set")
  token_server = TokenServer(token_url, firm_id)
  service = Books {
    url: books_url,
    first_month: wanted.first_month,
    last_month: wanted.last_month,
    page_size: wanted.page_size,
  }

  folder = options.folder.path()
  io.make_folders(folder)
  var month_end = Run(wanted, folder, options.time_limit else forever)
  with Http = client.new_pool(quiet: true) {
    month_end.pull_from(service, token_server) catch _ { panic("nothing cancels the pull") }
  }

  Console.print(month_end.report().trim_end())
  if month_end.trouble is some(reason) { Log.line("month-end: {system.unquoted_line(reason)}") }
  outcome_of(month_end)
}

fn server_address(name: Literal, take setting: Url?) -> Url {
  url = setting else fail error.other("{name} isn't set")
  if not tokens.is_usable_address(url) {
    fail error.other("{name} has to be https or on this machine, with no . or .. in its path")
  }

  url
}

fn outcome_of(ended: Run) -> Outcome {
  claim (result.exit_code is 0 | 4) == every job in ended.jobs { job.state is :complete(_) }
  claim if result.exit_code is 0 | 4 {
    (result.exit_code == 4) == any job in ended.jobs {
      job.state is :complete(some(tally)) and tally.added + tally.removed + tally.edited > 0
    }
  }

  claim (result.exit_code == 1)
    == (ended.trouble is none
      and ended.jobs.all(job => job.state is not :stuck(_))
      and ended.jobs.any(job => job.state is :pulling | :unconfirmed))
  claim result.exit_code is 0 | 1 | 3 | 4

  if ended.jobs.all(job => job.state is :complete(_)) {
    return if ended.jobs.any(job => job.has_changes()) { :changed } else { :success }
  }

  is_stuck = ended.trouble is not none or ended.jobs.any(job => job.state is :stuck(_))
  if is_stuck { :needs_attention } else { :out_of_time }
}

fn sign_off_ledger(options: Options, id: Str) -> Outcome {
  claim never uses network
  claim SignOffFile.save.calls.size <= 1
  claim if succeeds { SignOffFile.save returned _ }
  claim before Review.new(_, _, reviewed) { Locks.for_client(_, reviewed) returned _ }

  wanted = settings.json_file<Plan>(options.plan.path())
  folder = options.folder.path()
  _locks = Locks.for_client(folder, id)
  var review = Review(wanted, folder, id)
  accepting = if review.comparison()?.tally() is some(tally) and not tally.is_empty() {
    ", accepting {tally}"
  } else {
    ""
  }

  review.sign_off()
  log_last_match(review)
  io.write_stdout("{id}: signed off {wanted.first_month} to {wanted.last_month}{accepting}\n")
  :success
}

fn list_changes(options: Options, id: Str) -> Outcome {
  claim never uses network
  claim never uses files except [files.read, Locks.for_client]
  claim before Review.new(_, _, reviewed) { Locks.for_client(_, reviewed) returned _ }

  wanted = settings.json_file<Plan>(options.plan.path())
  folder = options.folder.path()
  held = Locks.for_client(folder, id)
  review = Review(wanted, folder, id)
  _ = take held  // Someone who pages through the output shouldn't keep a pull from starting.

  comparison =
    review.comparison() else fail error.other("none of the plan's months is signed off for {id}")
  log_last_match(review)
  listing = if options.by_account { comparison.to_csv_by_account() } else { comparison.to_csv() }
  io.write_stdout(listing)
  if comparison.tally().is_empty() { :success } else { :changed }
}

fn log_last_match(review: Review) {
  Log.line("month-end: {system.unquoted_line(review.last_match())}")
}

fn carry_out(options: Options) -> Outcome {
  claim never uses SignOffFile.save except [sign_off_ledger]
  claim if options.sign_off is none { sign_off_ledger never called }

  if options.sign_off is some(id) { return sign_off_ledger(options, id.text()) }
  if options.changes is some(id) { return list_changes(options, id.text()) }
  pull_ledgers(options)
}

fn main() -> u8 {
  options = cli.read<Options>("month-end", reject_repeats: true) catch e { return cli.report(e) }
  outcome = carry_out(options) catch e {
    return io.report(Outcome.cannot_start.exit_code, "month-end: {e}")
  }

  outcome.exit_code
}
