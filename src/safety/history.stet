// The protocol in the abstract, for the proof alone. A History has every checkpoint that was ever
// taken, whole, and how far each term got. It changes by five moves, and each keeps it sound.
import ../herd { Memory }
import ../protocol { CheckpointId, Machine, Node }

// holder is the standby that it's sent to. A term's checkpoint 0 is held by its own primary.
pub spec data Snapshot { memory: Memory, holder: Machine, is_full: Bool }

// What a controller has on its disk.
pub spec data Disk { term: Int, saved: CheckpointId }

pub spec data History {
  page_count: Int,
  taken: SpecMap<CheckpointId, Snapshot>,
  leaders: List<Machine>,     // for each term that the arbiter has granted
  acked: List<CheckpointId>,  // for each term that has begun, the latest that may be acknowledged
  keeper_since: CheckpointId,
  disks: List<Disk>,
}

// The latest term that has begun. The arbiter may have granted one more.
pub spec fn History.term(self) -> Int { @acked.size - 1 }

pub spec fn History.at(self, id: CheckpointId) -> Snapshot {
  @taken.get(id) else Snapshot { memory: Memory { pages: [] }, holder: 0, is_full: true }
}

pub spec fn History.acked_in(self, term: Int) -> CheckpointId {
  @acked.get(term) else protocol.first_checkpoint
}

pub spec fn History.leads(self, machine: Int, term: Int) -> Bool {
  0 <= term < @leaders.size and @leaders[term] == machine
}

pub spec fn History.disk(self, machine: Int) -> Disk {
  @disks.get(machine) else Disk { term: 0, saved: protocol.first_checkpoint }
}

pub spec fn History.is_acked(self, id: CheckpointId) -> Bool {
  id.term <= @term() and id.number <= @acked_in(id.term).number
}

// The memory that backs every command that has been released, or that an acknowledgment on its way
// could release.
pub spec fn History.safe(self) -> Memory { @at(@acked_in(@term())).memory }

pub spec fn History.keeper(self) -> Machine { @at(@acked_in(@term())).holder }

pub spec fn History.is_sound(self) -> Bool {
  @disks.size == protocol.machine_count
    and 1 <= @acked.size <= @leaders.size <= @acked.size + 1
    and @has_sound_checkpoints()
    and @has_sound_terms()
    and @has_sound_disks()
    and @has_sound_keeper()
}

pub spec fn History.has_sound_checkpoints(self) -> Bool {
  every id: CheckpointId {
    if @taken.has(id) { @is_sound_checkpoint(id) }
  }
    // A primary forgets nothing while it runs.
    and every earlier: CheckpointId {
      every later: CheckpointId {
        if @taken.has(earlier)
            and @taken.has(later)
            and earlier.term == later.term
            and earlier.number <= later.number {
          @at(later).memory.includes(@at(earlier).memory)
        }
      }
    }
}

pub spec fn History.is_sound_checkpoint(self, id: CheckpointId) -> Bool {
  id.term <= @term()
    and @at(id).memory.pages.size == @page_count
    and (id.number == 0 or not @leads(@at(id).holder, id.term))
    // Changed pages are sent only to the standby that acknowledged the checkpoint before them.
    and (@at(id).is_full
      or @is_acked(id)
      or (id.number == @acked_in(id.term).number + 1
        and @at(id).holder == @at(@acked_in(id.term)).holder))
    // A full checkpoint isn't passed over unless the arbiter would refuse it.
    and not (@at(id).is_full
      and id.term == @term()
      and id.number > 0
      and @keeper_since.is_before(id)
      and @is_acked(id))
}

pub spec fn History.has_sound_terms(self) -> Bool {
  every term in 0..@acked.size {
    @acked_in(term).term == term
      and @taken.has(@acked_in(term))
      and every machine in 0..protocol.machine_count {
        if @leads(machine, term) { @disk(machine).term >= term }
      }
      // An earlier term is closed: its keeper has moved on, with all that it acknowledged.
      and if term < @term() {
        @disk(@at(@acked_in(term)).holder).term > term
          and @safe().includes(@at(@acked_in(term)).memory)
      }
  }
}

pub spec fn History.has_sound_disks(self) -> Bool {
  every machine in 0..protocol.machine_count {
    @may_know(machine, @disk(machine).term)
      and @taken.has(@disk(machine).saved)
      and @disk(machine).saved.term <= @disk(machine).term
      and (@at(@disk(machine).saved).is_full or @is_acked(@disk(machine).saved))
  }
}

// A controller learns only of granted terms, and begins its own as soon as it learns of it.
pub spec fn History.may_know(self, machine: Int, term: Int) -> Bool {
  0 <= term < @leaders.size and (term <= @term() or not @leads(machine, term))
}

pub spec fn History.has_sound_keeper(self) -> Bool {
  disk = @disk(@keeper())
  latest = @acked_in(@term())
  disk.term >= @term()
    and @at(disk.saved).memory.includes(@safe())
    and (latest.number == 0 or not disk.saved.is_before(latest))
    and (@leaders.size == @acked.size or @leads(@keeper(), @term() + 1))
    and @taken.has(@keeper_since)
    and @is_acked(@keeper_since)
    and (@keeper_since.term < @term() or @at(@keeper_since).holder == @keeper())
}

// What stays true for everyone else when one node moves.
pub spec fn History.follows(self, earlier: History, mover: Node) -> Bool {
  @page_count == earlier.page_count
    and @term() >= earlier.term()
    and @safe().includes(earlier.safe())
    and earlier.leaders.is_prefix_of(@leaders)
    and every id: CheckpointId {
      (if earlier.taken.has(id) { @taken.has(id) and @at(id) == earlier.at(id) })
        and (if @taken.has(id) {
          earlier.taken.has(id) or (mover is :controller(taker) and @leads(taker, id.term))
        })
        and (if earlier.is_acked(id) { @is_acked(id) })
        // Nothing more is acknowledged in a term once a later one has begun.
        and (if @is_acked(id) and id.term < earlier.term() { earlier.is_acked(id) })
    }
    and every machine in 0..protocol.machine_count {
      not @disk(machine).saved.is_before(earlier.disk(machine).saved)
        and (mover == :controller(machine) or @disk(machine) == earlier.disk(machine))
    }
}

// A controller's move leaves the arbiter's record as it is.
pub spec fn History.has_same_arbiter(self, earlier: History) -> Bool {
  @leaders == earlier.leaders
    and @keeper_since == earlier.keeper_since
    and @keeper() == earlier.keeper()
}

// Move 1: a controller learns of a term, or saves a checkpoint, or both.
pub spec fn History.may_store(self, machine: Machine, disk: Disk) -> Bool {
  before = @disk(machine)
  disk.term >= before.term
    and @may_know(machine, disk.term)
    and (disk.saved == before.saved
      or (before.saved.is_before(disk.saved)
        and disk.saved.term == disk.term
        and @taken.has(disk.saved)
        and @at(disk.saved).holder == machine))
}

pub spec fn History.stored(self, machine: Machine, disk: Disk) -> History {
  if machine >= @disks.size or disk.saved.term >= @acked.size { return self }

  is_news = not @at(disk.saved).is_full and not @is_acked(disk.saved)
  History {
    ..self,
    disks: @disks.with_item_at(machine, disk),
    acked: if is_news { @acked.with_item_at(disk.saved.term, disk.saved) } else { @acked },
  }
}

pub proof fn storing_is_sound(history: History, machine: Machine, disk: Disk) {
  require history.is_sound() and history.may_store(machine, disk)

  spec next = history.stored(machine, disk)
  claim next.is_sound()
    and next.follows(history, :controller(machine))
    and next.has_same_arbiter(history)
  claim next.disk(machine) == disk and next.taken == history.taken
}

// Move 2: the keeper begins the term that it was granted, from what it has saved.
pub spec fn History.begun(self, id: CheckpointId) -> History {
  if @keeper() >= @disks.size { return self }

  saved = @disk(@keeper()).saved
  History {
    ..self,
    taken: @taken.with_entry(id, Snapshot {
      memory: @at(saved).memory,
      holder: @keeper(),
      is_full: true,
    }),
    acked: @acked + [id],
    disks: @disks.with_item_at(@keeper(), Disk { term: id.term, saved }),
  }
}

pub proof fn beginning_is_sound(history: History, id: CheckpointId) {
  require history.is_sound() and id.term == history.term() + 1 and id.number == 0
  require id.term < history.leaders.size

  spec next = history.begun(id)
  claim next.is_sound()
    and next.follows(history, :controller(history.keeper()))
    and next.has_same_arbiter(history)
}

pub spec fn History.is_latest(self, latest: CheckpointId) -> Bool {
  @taken.has(latest) and every id: CheckpointId {
    if @taken.has(id) and id.term == latest.term { id.number <= latest.number }
  }
}

// Move 3: a primary takes its next checkpoint.
pub spec fn History.with_checkpoint(self, id: CheckpointId, snapshot: Snapshot) -> History {
  History { ..self, taken: @taken.with_entry(id, snapshot) }
}

pub proof fn checkpointing_is_sound(
  history: History,
  primary: Machine,
  latest: CheckpointId,
  id: CheckpointId,
  snapshot: Snapshot,
) {
  require history.is_sound() and history.leads(primary, id.term) and history.is_latest(latest)
  require id.term == latest.term and id.number == latest.number + 1
  require snapshot.memory.includes(history.at(latest).memory) and snapshot.holder != primary
  require snapshot.is_full
    or (history.is_acked(latest) and snapshot.holder == history.at(latest).holder)

  spec next = history.with_checkpoint(id, snapshot)
  claim next.is_sound()
    and next.follows(history, :controller(primary))
    and next.has_same_arbiter(history)
  claim next.is_latest(id) and next.at(id) == snapshot
}

// Move 4: the arbiter makes the holder of a full checkpoint the keeper.
pub spec fn History.enlisted(self, id: CheckpointId) -> History {
  if id.term >= @acked.size { return self }
  History { ..self, acked: @acked.with_item_at(id.term, id), keeper_since: id }
}

pub spec fn History.may_enlist(self, machine: Machine, id: CheckpointId) -> Bool {
  @taken.has(id)
    and id.number > 0
    and @at(id).is_full
    and @at(id).holder == machine
    and not @disk(machine).saved.is_before(id)
}

pub proof fn enlisting_is_sound(history: History, machine: Machine, id: CheckpointId) {
  require history.is_sound() and history.may_enlist(machine, id)
  require id.term == history.leaders.size - 1 and history.keeper_since.is_before(id)

  spec next = history.enlisted(id)
  claim next.is_sound() and next.follows(history, :arbiter)
  claim next.keeper() == machine and next.is_acked(id)
}

// Move 5: the arbiter grants the next term to the keeper.
pub spec fn History.granted(self) -> History { History { ..self, leaders: @leaders + [@keeper()] } }

pub proof fn granting_is_sound(history: History) {
  require history.is_sound() and history.may_know(history.keeper(), history.leaders.size - 1)

  claim history.granted().is_sound() and history.granted().follows(history, :arbiter)
}
