// The standby collects a checkpoint's pages on the side. Its saved memory changes only when the
// last of them has come, and then all at once, so there's never a partial checkpoint to load.
import ./herd { Memory, Page }
import ./protocol { CheckpointId, Header }

// A checkpoint that has begun to arrive. Its pages may come before its header.
pub data Partial {
  id: CheckpointId,
  header: Header? = none,
  pages: Map<Size, Page> = Map(),
  awaited: List<Size> = [],  // The header's pages that haven't been checked off yet.
}

// Every controller has one of these. saved_id and saved are on its disk, and partial isn't.
pub type Standby {
  pub readonly saved_id: CheckpointId = protocol.first_checkpoint,
  pub readonly saved: Memory,
  pub readonly partial: Partial? = none,
}

pub fn Standby.new(memory: Memory) -> Standby { Standby { saved: memory } }

// Returns the header if its checkpoint is now the saved one, and so should be acknowledged. It does
// that for a repeat too, since the first acknowledgment may have been lost.
pub fn Standby.receive_header(edit self, header: Header) -> Header? {
  if header.id == @saved_id { return header }
  if not @is_wanted(header.id) { return none }
  if not header.is_full and header.id != @saved_id.next() { return none }

  var partial = @take_partial(header.id)
  partial.header = header
  partial.awaited = header.pages
  @save_if_complete(partial)
}

// Returns the checkpoint's header if this page completed it.
pub fn Standby.receive_page(edit self, id: CheckpointId, number: Size, page: Page) -> Header? {
  if not @is_wanted(id) { return none }

  var partial = @take_partial(id)
  partial.pages[number] = page
  @save_if_complete(partial)
}

pub fn Standby.drop_partial(edit self) { @partial = none }

fn Standby.is_wanted(self, id: CheckpointId) -> Bool {
  @saved_id.is_before(id) and not (@partial is some(partial) and id.is_before(partial.id))
}

// The pages of two checkpoints are never mixed: a newer one starts from nothing.
fn Standby.take_partial(edit self, id: CheckpointId) -> Partial {
  if @partial.take() is some(partial) and partial.id == id { partial } else { Partial { id } }
}

fn Standby.save_if_complete(edit self, take partial: Partial) -> Header? {
  while partial.awaited.last() is some(number) and partial.pages.has(number) {
    _ = partial.awaited.pop()
  }

  if partial.header is none or not partial.awaited.is_empty() {
    @partial = partial
    return none
  }

  for number, page in partial.pages { @saved.pages[number] = page }
  @saved_id = partial.id
  partial.header
}
