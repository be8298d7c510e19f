// Keeps vacant slots from slowing a complex down.
//
// Slots are reused but never given back, so nearly all of them can be vacant, as they are once a
// point has come between two skew lines. Three jobs have to allow for that: listing the tetrahedra,
// sampling them, and choosing the order in which slots are reused.

part of complex

// Following links costs about as much for each tetrahedron as passing over this many vacant slots.
const slots_per_link = 64

// Lists every cell and ghost, in time that's in proportion to their count, and not to the slots'.
pub fn Complex.live_slots(self, start: Vertex) -> List<Slot> {
  proved require @is_sound(), @connects(start)

  claim has_no_repeats(result)
  claim every slot: Slot { result.has(slot) == @is_live(slot) }

  if @slots.size > slots_per_link * @size() { return @reached_from(@homes[start]) }

  var live = List<Slot>()
  for slot in 0..@slots.size {
    invariant every other: Slot { live.has(other) == (other < slot and @is_live(other)) }

    if not @is_removed[slot] { live.push(Slot(slot)) }
  }

  live
}

fn Complex.reached_from(self, first: Slot) -> List<Slot> {
  proved require @is_hull(), @is_live(first)

  claim has_no_repeats(result)
  claim every slot: Slot { result.has(slot) == @is_live(slot) }

  var reached: List<Slot> = [first], seen = Set.of([first]), searched = 0
  while reached.get(searched) is some(here) {
    invariant searched >= 0 and reached.has(first) and has_no_repeats(reached)
    invariant every slot: Slot { seen.has(slot) == reached.has(slot) }
    invariant every slot in reached { @is_live(slot) }
    invariant every at, slot in reached { at >= searched or @stays_in(slot, reached) }

    spec before = reached
    for face in 0..4 {
      invariant before.is_prefix_of(reached) and has_no_repeats(reached)
      invariant every slot: Slot { seen.has(slot) == reached.has(slot) }
      invariant every slot in reached { @is_live(slot) }
      invariant every done in 0..face { reached.has(@link(here, done)) }

      prove @is_linked(here, face)
      neighbor = @slots[here].neighbors[face]
      if seen.add(neighbor) { reached.push(neighbor) }
    }

    searched += 1
  }

  prove every slot: Slot {
    if @is_live(slot) { reached.has(slot) }
  } by {
    links_reach_all(self, first, slot, reached)
  }

  reached
}

// Returns a cell for one step of an even sample, or none if that step finds no cell. A vertex's
// home stands in for a vacant slot, so that most steps find one.
fn Complex.sampled_cell(self, step: u32) -> Slot? {
  proved require @is_sound()

  claim never panics
  claim if result is some(slot) { @holds_cell(slot) }

  var slot = Slot(pick_evenly(step, @slots.size))
  if @is_removed[slot] { slot = @homes[pick_evenly(step, @homes.size)] }
  if @is_cell(slot) { slot } else { none }
}

// If an insertion leaves more slots spare than this, they're reused in order. Otherwise later cells
// would be scattered over memory, and every search among them would miss the cache.
const scattered_slots = 1000

// Offers for reuse the slots of the tetrahedra that an insertion has replaced.
fn Complex.vacate(edit self, removed: [Slot], built_count: Size) {
  proved require @has_room(), has_no_repeats(removed)
  proved require every slot in removed { @is_taken(slot) and not @is_live(slot) }

  claim never panics
  claim @has_room() and identical(self, Complex { ..old self, vacant: @vacant })

  if removed.size > built_count + scattered_slots {
    @vacant.extend(removed.sorted())
  } else {
    @vacant.extend(removed)
  }
}
