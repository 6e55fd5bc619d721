// The files of a folder that are still to be done, and how many changes may share a batch.
//
// Only a write can show what there's room for, since a disk's free space says nothing of quotas or
// inodes. So a batch that doesn't fit is tried again at half the size.

// `misfits` had no room even in a batch of their own.
pub type Backlog {
  pub readonly batch_limit: Int,
  pub readonly misfits: List<Text> = [],
  waiting: Deque<Text>,
  may_fit_now: Bool = false,  // A change has been made since one of the misfits was tried.
}

pub fn Backlog.new(take names: List<Text>) -> Backlog {
  Backlog { batch_limit: names.size, waiting: Deque.of(names) }
}

// The misfits come round again after the others, which may have freed the room that they need.
pub fn Backlog.next(edit self) -> Text? {
  if @waiting.is_empty() and @may_fit_now {
    @waiting = Deque.of(replace(edit @misfits, []))
    @may_fit_now = false
  }

  @waiting.pop_front()
}

// A batch of this size has been carried out.
pub fn Backlog.note_progress(edit self, size: Int) {
  @batch_limit = max(@batch_limit, 2 * size)
  @may_fit_now = not @misfits.is_empty()
}

// These files' changes had no room in a batch of this size.
pub fn Backlog.put_back(edit self, names: [Text], size: Int) {
  if size == 1 { return @misfits.extend(names) }
  @batch_limit = size / 2
  for name in reverse names { @waiting.push_front(name) }
}
