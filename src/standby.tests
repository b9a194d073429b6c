import ./helpers { id, order }

// A memory of three pages, each of which differs from a blank one.
fn treated_herd(until: Duration) -> Memory {
  var memory = Memory.blank(24)
  for cow in [1, 9, 17] { _ = memory.answer(:divert(order(cow, until))) }
  memory
}

fn full(checkpoint: CheckpointId) -> Header {
  Header { id: checkpoint, is_full: true, pages: [0, 1, 2] }
}

type Piece = header | page(PageNumber)
type PageNumber = Int where 0 <= it <= 2

test "nothing is saved until every piece has come, in any order and however often" (
  pieces: List<Piece>,
) {
  memory = treated_herd(24h)
  var standby = Standby(Memory.blank(24)), seen = Set<Piece>()
  for piece in pieces {
    was_complete = seen.size == 4
    seen.add(piece)
    answer = match piece {
      :header => standby.receive_header(full(id(0, 1)))
      :page(number) => standby.receive_page(id(0, 1), number, memory.pages[number])
    }

    is_complete = seen.size == 4
    expect standby.saved == if is_complete { memory } else { Memory.blank(24) }
    expect (answer is not none) == (is_complete and (piece == :header or not was_complete))
  }
}

test "the pages of two checkpoints aren't mixed" {
  older = treated_herd(1h)
  newer = treated_herd(2h)
  var standby = Standby(Memory.blank(24))
  _ = standby.receive_header(full(id(0, 1)))
  _ = standby.receive_page(id(0, 1), 0, older.pages[0])
  _ = standby.receive_header(full(id(1, 1)))
  _ = standby.receive_page(id(1, 1), 1, newer.pages[1])
  expect standby.receive_page(id(1, 1), 2, newer.pages[2]) is none
  expect standby.receive_page(id(0, 1), 0, older.pages[0]) is none
  expect standby.receive_page(id(1, 1), 0, newer.pages[0]) == full(id(1, 1))
  expect standby.saved == newer and standby.saved_id == id(1, 1)
}

test "changed pages are applied only to the checkpoint just before them" {
  var standby = Standby(Memory.blank(24))
  _ = standby.receive_header(Header { id: id(0, 1), is_full: false, pages: [] })
  expect standby.receive_header(Header { id: each(id(0, 3), id(1, 2)), is_full: false, pages: [] })
    is none
  expect standby.saved_id == id(0, 1)

  header = Header { id: id(0, 2), is_full: false, pages: [1] }
  _ = standby.receive_header(header)
  expect standby.receive_page(id(0, 2), 1, treated_herd(1h).pages[1]) == header
  expect standby.saved.diversions(Moment.epoch()) == 1
}
