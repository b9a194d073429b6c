// The standby collects a checkpoint's pages on the side. Its saved memory changes only when the
// last of them has come, and then all at once, so there's never a partial checkpoint to load.
import ./herd { Memory, Page }
import ./protocol { CheckpointId, Header }
import ./safety/fit { is_true_header, is_true_page, partial_fits, standby_fits }
import ./safety/history { History }

// A checkpoint that has begun to arrive. Its pages may come before its header.
pub data Partial {
  id: CheckpointId,
  header: Header? = none,
  pages: Map<Size, Page> = Map(),
  awaited: List<Size> = [],  // The header's pages that haven't been checked off yet.
}

// Every controller has one of these. saved_id and saved are on its disk, and partial isn't.
pub type Standby {
  pub readonly saved_id: CheckpointId = protocol.first_checkpoint,
  pub readonly saved: Memory,
  pub readonly partial: Partial? = none,
}
  claim if @partial is some(partial) and partial.header is some(header) { header.id == partial.id }

pub fn Standby.new(memory: Memory) -> Standby { Standby { saved: memory } }

// Returns the header if its checkpoint is now the saved one, and so should be acknowledged. It does
// that for a repeat too, since the first acknowledgment may have been lost.
pub fn Standby.receive_header(edit self, header: Header) -> Header? {
  claim @has_received(old self, header.id, result)
  claim every past: History {
    if past.is_sound() and standby_fits(past, old self) and is_true_header(past, header) {
      standby_fits(past, self) and if result is some(complete) { is_true_header(past, complete) }
    }
  }

  if header.id == @saved_id { return header }
  if not @is_wanted(header.id) { return none }
  if not header.is_full and header.id != @saved_id.next() { return none }

  var partial = @take_partial(header.id)
  partial.header = header
  partial.awaited = header.pages
  @save_if_complete(partial)
}

// Returns the checkpoint's header if this page completed it.
pub fn Standby.receive_page(edit self, id: CheckpointId, number: Size, page: Page) -> Header? {
  claim @has_received(old self, id, result)
  claim every past: History {
    if past.is_sound() and standby_fits(past, old self) and is_true_page(past, id, number, page) {
      standby_fits(past, self) and if result is some(complete) { is_true_header(past, complete) }
    }
  }

  if not @is_wanted(id) { return none }

  var partial = @take_partial(id)
  partial.pages[number] = page
  @save_if_complete(partial)
}

pub fn Standby.discard_partial(edit self) { @partial = none }

fn Standby.is_wanted(self, id: CheckpointId) -> Bool {
  @saved_id.is_before(id) and not (@partial is some(partial) and id.is_before(partial.id))
}

// The pages of two checkpoints are never mixed: a newer one starts from nothing.
fn Standby.take_partial(edit self, id: CheckpointId) -> Partial {
  if @partial.take() is some(partial) and partial.id == id { partial } else { Partial { id } }
}

fn Standby.save_if_complete(edit self, take partial: Partial) -> Header? {
  proved require if partial.header is some(header) { header.id == partial.id }

  claim @saved_id == if result is none { old @saved_id } else { old partial.id }
  claim if result is none { @partial?.id == old partial.id } else { result == old partial.header }
  claim every past: History {
    if past.is_sound()
        and standby_fits(past, old self)
        and partial_fits(past, old partial, old @saved)
        and old @partial is none {
      standby_fits(past, self)
    }
  }

  while partial.awaited.last() is some(number) and partial.pages.has(number) {
    _ = partial.awaited.pop()
  }

  if partial.header is none or not partial.awaited.is_empty() {
    @partial = partial
    return none
  }

  overwrite(edit @saved, partial.pages)
  @saved_id = partial.id
  partial.header
}

fn overwrite(edit memory: Memory, pages: Map<Size, Page>) {
  claim memory.pages.size == old memory.pages.size
  claim every number, page in memory.pages {
    page == (pages.get(number) else (old memory.pages)[number])
  }

  for number, page in pages {
    invariant every at, had in old memory.pages {
      memory.pages[at] == if _rest.has(at) { had } else { pages.get(at) else had }
    }

    if number >= memory.pages.size { panic("every controller's memory has the same pages") }
    memory.pages[number] = page
  }
}

// The saved checkpoint stays, or moves forward to this one. Only a saved one is acknowledged.
pub spec fn Standby.has_received(self, before: Standby, id: CheckpointId, answer: Header?) -> Bool {
  (@saved_id == before.saved_id or (@saved_id == id and before.saved_id.is_before(id)))
    and if answer is some(header) { header.id == id and @saved_id == id }
}
