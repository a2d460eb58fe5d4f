// Watches waiting/ for a sender that keeps running.
part of office

// Tells a sender of the cases that imports flag. An import opens and closes the flag even if it's
// there already, since a new mark may make a letter due sooner.
pub type FlagWatch { folder: Path, changes: file_watch.TreeWatch }

pub fn Office.watch_flags(self) -> FlagWatch {
  FlagWatch { folder: @waiting_folder(), changes: file_watch.watch_tree(@waiting_folder(), []) }
}

// Waits up to `limit` for cases to be flagged. If the system has dropped some changes, it returns
// every case that has a flag.
pub fn FlagWatch.next(edit self, limit: Duration) -> List<Case> {
  changes = tasks.limit_waits(limit, () => @changes.next()) else return []
  if changes.any(change => change.kind is :watch_ended) { fail io.error(@folder, :missing) }
  if changes.any(change => change.kind is :events_lost) { return flagged_cases(@folder) }
  closed = changes.filter(change => change.kind is :closed_after_write)
  closed.filter_map(change => flagged_case(system.decode_file_name(change.name)))
}
