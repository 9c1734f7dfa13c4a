// The operator's file, which says what to pull, by when, and under which limits.
import json { Json }
import time { YearMonth }
import ./quota { Limit, Positive }

// An id names a folder and a file, as well as a part of a URL.
pub type ClientId = Text where is_client_id(it), "must be letters, digits, - and _"

pub data Client is Json { id: ClientId, deadline: Moment }

pub data Plan is Json {
  first_month: YearMonth,
  last_month: YearMonth,
  firm_limit: Limit,
  client_limit: Limit,
  page_size: Positive = 100,
  clients: List<Client>,
}
  where first_month <= last_month, "first_month is after last_month",
    have_distinct_ids(clients), "two clients have the same id"

fn is_client_id(text: Str) -> Bool {
  not text.is_empty()
    and text.bytes.all(byte => byte.is_letter() or byte.is_digit() or byte is '-' | '_')
}

// Case is ignored, as some disks ignore it.
fn have_distinct_ids(clients: [Client]) -> Bool {
  Set.of(clients.map(client => client.id.lower_ascii())).size == clients.size
}

pub fn Plan.months(self) -> List<YearMonth> { @first_month.through(@last_month) }

// Clients with the same deadline stay in the file's order.
pub fn Plan.clients_by_deadline(self) -> List<Client> {
  claim is_permutation(result, @clients)
  claim every later in 0..result.size {
    every earlier in 0..later { result[earlier].deadline <= result[later].deadline }
  }

  claim keeps_ties(result, @clients, (first, second) => first.deadline < second.deadline)

  @clients.sorted_by(client => client.deadline)
}
