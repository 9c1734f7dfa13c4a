// Reading the tables that a pull prints, and comparing them with what the service saw.
import time
import server/scenarios { CommandResult, Peers }
import /src/fake_service { Service }
import ./folder { is_current }

with scenarios, Peers = Service()

// `rows` has a line for each client.
pub data Table { printed_at: Moment, rows: List<Text> = [] }

pub fn tables_in(result: CommandResult) -> List<Table> {
  var tables = List<Table>()
  for line in result.stdout.lines() {
    if line.cut_text(" complete at ").1 is some(at) {
      tables.push(Table { printed_at: time.parse(at) else panic("a table begins with its time") })
    } else if not line.is_empty() and not line.starts_with("CLIENT ") {
      tables[tables.size - 1].rows.push(line)
    }
  }

  tables
}

// How long after the first request each table came.
pub fn table_times(result: CommandResult) -> List<Duration> {
  tables_in(result).map(printed => printed.printed_at - Peers.calls[0].at.round_down(1s))
}

// The client's line of the last table.
pub fn last_row(result: CommandResult, id: Str) -> Text {
  row = tables_in(result).last()?.rows.first_where(line => line.starts_with("{id} "))
  row else panic("every client has a row")
}

pub fn status_of(result: CommandResult, id: Str) -> Text {
  last_row(result, id).words().list()[3..].join(" ")
}

pub fn expected_at(row: Str) -> Moment? {
  time.parse(try row.cut_text("expected ").1?.words().first())
}

// When the service got the client's last request.
pub fn finished_at(id: Str) -> Moment {
  Peers.calls.last_where(call => call.client == id)?.at else panic("every client is asked for")
}

pub fn is_done_within(id: Str, time: Duration) -> Bool {
  is_current(id) and finished_at(id) - Peers.calls[0].at < time
}

// Whether each row's client finished that close to the time that the row expected.
pub fn came_true(rows: [Text], within: Duration) -> Bool {
  rows.all(
    row => expected_at(row) is some(at) and (at - finished_at(row.cut(' ').0)).abs() < within
  )
}
