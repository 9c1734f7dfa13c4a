// month-end PLAN FOLDER
//
// BOOKS_URL and TOKEN_URL say where the two servers are, and TOKEN_CLIENT_ID and
// TOKEN_CLIENT_SECRET are the firm's credentials for the second.
import cli
import client
import error
import io
import settings
import system
import web
import ./books { Books }
import ./plan { Plan }
import ./run { Run }
import ./tokens { TokenServer }

// An error's headers may ask for a wait, so every call keeps them even if the body breaks off.
claim before web.Client.send(_, _, asked) { asked.truncate_body }

// Pulls each client's ledger within the service's request limits, most urgent first.
data Options {
  plan: cli.File,         // a JSON file of the months, limits, clients and deadlines
  folder: cli.File,       // where ledgers and progress are saved
  time_limit: Duration?,  // stop after this long, such as 30m, and say when to expect the rest
}

Options is cli.Cli {
  plan as "PLAN", folder as "FOLDER", time_limit as "--for TIME"
}

table Outcome     | exit_code: u8 {
  all_complete    | 0
  out_of_time     | 1
  cannot_start    | 2
  needs_attention | 3
}

fn pull_ledgers(options: Options) -> Outcome {
  wanted = settings.json_file<Plan>(options.plan.path())
  books_url = server_address("BOOKS_URL", settings.url("BOOKS_URL"))
  token_url = server_address("TOKEN_URL", settings.url("TOKEN_URL"))
  firm_id = settings.text("TOKEN_CLIENT_ID") else fail error.other("TOKEN_CLIENT_ID isn't set")
  token_server = TokenServer(token_url, firm_id)
  service = Books {
    url: books_url,
    first_month: wanted.first_month,
    last_month: wanted.last_month,
    page_size: wanted.page_size,
  }

  // Two runs at once would each think that they had the whole quota.
  folder = options.folder.path()
  io.make_folders(folder)
  _lock = io.lock("{folder}/lock", 0s) catch io.Error { reason: :busy, .. } {
    fail error.other("another run is using {options.folder}")
  }

  var month_end = Run(wanted, folder, options.time_limit else forever)
  with Http = client.new_pool(quiet: true) {
    month_end.pull_from(service, token_server) catch _ { panic("nothing cancels the pull") }
  }

  Console.print(month_end.report().trim_end())
  if month_end.trouble is some(reason) { Log.line("month-end: {system.unquoted_line(reason)}") }
  outcome_of(month_end)
}

fn server_address(name: Literal, take setting: Url?) -> Url {
  url = setting else fail error.other("{name} isn't set")
  if not tokens.is_usable_address(url) {
    fail error.other("{name} has to be https or on this machine, with no . or .. in its path")
  }

  url
}

fn outcome_of(ended: Run) -> Outcome {
  claim (result.exit_code == 0) == every job in ended.jobs { job.state is :complete }
  claim (result.exit_code == 1)
    == (ended.trouble is none
      and ended.jobs.all(job => job.state is not :stuck(_))
      and ended.jobs.any(job => job.state is :pulling | :unconfirmed))
  claim result.exit_code is 0 | 1 | 3

  if ended.jobs.all(job => job.state is :complete) { return :all_complete }
  is_stuck = ended.trouble is not none or ended.jobs.any(job => job.state is :stuck(_))
  if is_stuck { :needs_attention } else { :out_of_time }
}

fn main() -> u8 {
  options = cli.read<Options>("month-end") catch e { return cli.report(e) }
  outcome = pull_ledgers(options) catch e {
    return io.report(Outcome.cannot_start.exit_code, "month-end: {e}")
  }

  outcome.exit_code
}
