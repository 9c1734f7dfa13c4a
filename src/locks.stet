// Keeps the runs on a folder from working on the same client, and its pulls from sharing the quota.
// The system drops a run's locks when it ends, even if it's killed.
//
//     clients.lock   has a byte for each client, which is locked by the run that's working on it,
//                    and lists the latest pull's clients
//     lock           is locked by the pull that's using the quota
import error
import io
import sha256
import system { Disk }

pub type Locks {
  clients_file: io.File,
  held: Set<Text>,         // the clients that this run is still working on
  quota: io.Lock? = none,  // a pull's, until it has released them all
}

pub fn Locks.for_client(folder: Path, id: Str) -> Locks {
  claim never uses files except [
    io.Folder.open_to_edit,
    io.Folder.lock,
    open_clients_file,
    Disk.lock,
  ]
  claim if succeeds { set_lock(_, id, :exclusive) returned _ }

  _turn = take_turn(folder)
  clients_file = open_clients_file(folder)
  lock_client(clients_file, id)
  Locks { clients_file, held: Set.of([copy id]) }
}

pub fn Locks.for_pull(folder: Path, ids: [Text]) -> Locks {
  claim if succeeds {
    result.has_quota()
      and every id in ids { result.has(id) and set_lock(_, id, :exclusive) returned _ }
  }

  _turn = take_turn(folder)
  clients_file = open_clients_file(folder)
  for id in ids { lock_client(clients_file, id) }

  // Two pulls at once would each think that they had the whole quota, whatever their clients.
  quota = io.lock("{folder}/lock", 0s) catch io.Error { reason: :busy, .. } {
    in_use = listed_client_in_use(clients_file) else "this folder"
    fail error.other("another run is working on {in_use}, and two pulls can't share the quota")
  }

  list_clients(clients_file, ids) catch _ {}  // The list is only used to word that refusal.
  Locks { clients_file, held: Set.of(ids), quota }
}

pub spec fn Locks.has(self, id: Text) -> Bool { @held.has(id) }
pub spec fn Locks.has_quota(self) -> Bool { @quota is not none }

pub fn Locks.release(edit self, id: Str) {
  claim before set_lock(_, unlocked, _) { unlocked == id }

  // The quota is kept for as long as any other client is.
  claim every other: Text {
    if other != id and (old self).has(other) {
      @has(other) and @has_quota() == (old self).has_quota()
    }
  }

  _ = @held.swap_remove(id)
  if @held.is_empty() { @quota = none }
  set_lock(@clients_file, id, :unlock)
}

// Runs take their locks one at a time, so that none is refused over a client that another only
// holds on its way to being refused itself. No lock depends on this, so a run goes on without its
// turn rather than wait for one that's been suspended.
fn take_turn(folder: Path) -> io.Lock? {
  io.Folder.open_to_edit(folder).lock(1s) catch io.Error { reason: :busy, .. } { none }
}

// With a file for each client, a large plan would run out of open files.
fn open_clients_file(folder: Path) -> io.File {
  io.open_to_write("{folder}/clients.lock", durable: false)
}

fn list_clients(clients_file: io.File, ids: [Text]) {
  clients_file.resize(0)
  clients_file.write_at(0, ids.join("\n"))
}

// A lock can only be tested by taking it, so this is for a run that's about to drop them all.
fn listed_client_in_use(clients_file: io.File) -> Text? {
  for id in clients_file.read_all().utf8_lossy().lines() {
    set_lock(clients_file, id, :exclusive) catch io.Error { reason: :busy, .. } { return id }
  }

  none
}

fn lock_client(clients_file: io.File, id: Str) {
  set_lock(clients_file, id, :exclusive) catch io.Error { reason: :busy, .. } {
    fail error.other("another run is working on {id}")
  }
}

fn set_lock(clients_file: io.File, id: Str, mode: system.Lock) {
  if Disk.lock(clients_file.handle, byte_of(id), 1, mode) is :failed(reason) {
    fail clients_file.error(reason)
  }
}

// A byte can be locked even if it's far past the file's end. Case is ignored, as in a plan.
fn byte_of(id: Str) -> Int {
  hash = sha256.sha256(id.lower_ascii()).be64(0) else panic("a digest has 32 bytes")
  Int(hash >> 2)
}
