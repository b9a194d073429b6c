// What it means for the real nodes and packets to agree with a History.
import ../herd { Memory, Page }
import ../protocol { CheckpointId, Header }
import ../standby { Partial, Standby }
import ./history { History }

pub spec fn is_true_header(past: History, header: Header) -> Bool {
  previous = CheckpointId { term: header.id.term, number: max(header.id.number - 1, 0) }
  header.id.number > 0
    and past.taken.has(header.id)
    and past.taken.has(previous)
    and header.is_full == past.at(header.id).is_full
    and header.lists_enough(past.at(previous).memory, past.at(header.id).memory)
}

pub spec fn is_true_page(past: History, id: CheckpointId, number: Int, page: Page) -> Bool {
  past.taken.has(id) and past.at(id).memory.pages.get(number) == page
}

// The saved memory is exactly a checkpoint that a primary took.
pub spec fn standby_fits(past: History, follower: Standby) -> Bool {
  past.taken.has(follower.saved_id)
    and follower.saved == past.at(follower.saved_id).memory
    and if follower.partial is some(partial) { partial_fits(past, partial, follower.saved) }
}

// Each page has come, or is awaited, or is already right.
pub spec fn partial_fits(past: History, partial: Partial, saved: Memory) -> Bool {
  every number, page in partial.pages { is_true_page(past, partial.id, number, page) }
    and if partial.header is some(header) {
      header.id == partial.id
        and is_true_header(past, header)
        and every number, page in past.at(partial.id).memory.pages {
          partial.pages.has(number)
            or partial.awaited.has(number)
            or saved.pages.get(number) == page
        }
    }
}
