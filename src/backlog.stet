// The files of a folder that are still to be done, and all that's known about what fits.
//
// Only a write can show what there's room for, since a disk's free space says nothing of quotas or
// inodes. So a batch that doesn't fit is tried again at half the size.
import ./journal { Plan }

// Changes share their syncs, until their drafts take up this much of the disk.
const max_draft_bytes = 256 << 20

// Changes that are to be made together.
pub type Batch { pub plans: List<Plan> = [], draft_bytes: Int = 0 }

pub fn Batch.new() -> Batch { Batch {} }

pub fn Batch.add(edit self, take plan: Plan) {
  if plan.change.draft is some(draft) { @draft_bytes += draft.size }
  @plans.push(plan)
}

pub fn Batch.names(self) -> List<Text> { @plans.map(plan => plan.change.name) }

// The bytes that one change takes for its draft and in the journal. A deletion has no draft, so it
// needs less than a trim with an empty one, which still takes an inode.
data Need { draft: Int?, entry: Int }

fn need_of(plan: Plan) -> Need {
  Need { draft: plan.change.draft?.size, entry: plan.entry_bytes() }
}

fn Need.is_at_least(self, other: Need) -> Bool {
  if @entry < other.entry { return false }
  other_draft = other.draft else return true
  @draft is some(draft) and draft >= other_draft
}

// `misfits` had no room even in a batch of their own.
pub type Backlog {
  pub readonly misfits: List<Text> = [],
  waiting: Deque<Text>,
  batch_limit: Int,
  may_fit_now: Bool = false,  // A change has been made since one of the misfits was tried.
  too_much: List<Need> = [],  // Each failed to fit by itself, and nothing has been changed since.
}

pub fn Backlog.new(take names: List<Text>) -> Backlog {
  Backlog { batch_limit: names.size, waiting: Deque.of(names) }
}

// Returns the next file to plan for, or none if the batch is complete. The misfits come round again
// after the others, which may have freed the room that they need.
pub fn Backlog.next_for(edit self, batch: Batch) -> Text? {
  if batch.plans.size >= @batch_limit or batch.draft_bytes >= max_draft_bytes { return none }
  if @waiting.is_empty() and @may_fit_now {
    @waiting = Deque.of(replace(edit @misfits, []))
    @may_fit_now = false
  }

  @waiting.pop_front()
}

// Without this, a large folder on a full disk would write its whole journal again for every file.
pub fn Backlog.is_hopeless(self, batch: Batch) -> Bool {
  [only] = batch.plans else return false
  need = need_of(only)
  @too_much.any(known => need.is_at_least(known))
}

// This file had no room for its draft, beside those of the batch.
pub fn Backlog.note_no_draft(edit self, name: Text, batch: Batch) {
  @put_back([name], batch.plans.size + 1)
}

// There was no room to write the batch down, so none of its changes was tried.
pub fn Backlog.note_no_room(edit self, batch: Batch) {
  if batch.plans is [only] and not @is_hopeless(batch) { @too_much.push(need_of(only)) }
  @put_back(batch.names(), batch.plans.size)
}

// A batch of this size has been carried out, though the changes in `crowded_out` then found no
// room.
pub fn Backlog.note_carried_out(edit self, size: Int, crowded_out: [Text]) {
  @too_much.clear()
  if crowded_out.size < size {
    @batch_limit = max(@batch_limit, 2 * size)
    @may_fit_now = not @misfits.is_empty()
  }

  if not crowded_out.is_empty() { @put_back(crowded_out, size) }
}

// These files' changes had no room in a batch of this size.
fn Backlog.put_back(edit self, names: [Text], size: Int) {
  if size == 1 { return @misfits.extend(names) }
  @batch_limit = size / 2
  for name in reverse names { @waiting.push_front(name) }
}
