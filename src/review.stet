// One client's saved ledger beside its sign-off, for the commands that send nothing.
import error
import ./archive { Archive, SavedLedger }
import ./changes { Comparison }
import ./plan { Plan }
import ./report
import ./sign_off { SignOff, SignOffFile }

pub type Review { client: Text, saved: SavedLedger, signed: SignOff, sign_off_file: SignOffFile }

pub fn Review.new(plan: Plan, folder: Path, client: Str) -> Review {
  if not plan.clients.any(listed => listed.id == client) {
    fail error.other("{client} isn't in the plan")
  }

  // This comes first, since it's the one fault that pulling again won't mend.
  sign_off_file = SignOffFile(folder, client)
  signed = sign_off_file.load()

  archive = Archive(folder, client, plan.first_month, plan.last_month)
  if not archive.has_ledger() {
    fail error.other("{client} has no saved ledger for this period, so pull it first")
  }

  saved = archive.load_ledger() else fail error.other(
    "{client}'s ledger or its months are no longer saved as they were, so pull this plan again"
  )
  Review { client, saved, signed, sign_off_file }
}

pub fn Review.last_match(self) -> Text {
  when = if @saved.matched_at is some(at) { "at {report.shown(at)}" } else { "at an unknown time" }
  "{@client}'s ledger last matched the service's totals {when}"
}

// Returns none if none of the plan's months is signed off.
pub fn Review.comparison(self) -> Comparison? { @signed.compare(@saved.ledger) }

pub fn Review.sign_off(edit self) {
  @signed.accept(@saved.ledger)
  @sign_off_file.save(@signed)
}
