// Keeps every client's requests left in step with the page size that's expected.
part of run

fn Run.note_page(edit self, entries: Size, leaves_month_unfinished: Bool) {
  claim identical(@jobs, old @jobs) and @schedule.differs_only_in_needs(old @schedule)
  claim if @page_size.expected() == (old @page_size).expected() {
    identical(@schedule, old @schedule)
  } else {
    @is_in_step()
  }

  earlier = @page_size.expected()
  @page_size.note_page(entries, leaves_month_unfinished) catch e {
    log("can't save the page size for the next run: {e}")
  }

  if @page_size.expected() != earlier { @reckon_again() }

  // Only a run's first short page can lower it.
  if @page_size.expected() < earlier { @table_timer.note_smaller_pages(@schedule.now()) }
}

fn Run.reckon_again(edit self) {
  claim @is_in_step() and @schedule.differs_only_in_needs(old @schedule)

  for lane in 0..@jobs.size {
    invariant every done in 0..lane { @schedule.lanes[done].need == @need_of(done) }

    @schedule.set_need(lane, @need_of(lane))
  }
}
