// Lists the tetrahedra, however many slots are vacant.

part of complex

// Following links costs about as much for each tetrahedron as passing over this many vacant slots.
const slots_per_link = 64

// Lists every cell and ghost, in time that's in proportion to their count. That can be far less
// than the count of slots, as it is once a point has come between two skew lines.
pub fn Complex.live_slots(self, start: Vertex) -> List<Slot> {
  proved require @is_sound(), @connects(start)

  claim has_no_repeats(result)
  claim every slot: Slot { result.has(slot) == @is_live(slot) }

  if @slots.size > slots_per_link * @size() { return @reached_from(@homes[start]) }

  var live = List<Slot>()
  for slot in 0..@slots.size {
    invariant every other: Slot { live.has(other) == (other < slot and @is_live(other)) }

    if not @is_removed[slot] { live.push(Slot(slot)) }
  }

  live
}

fn Complex.reached_from(self, first: Slot) -> List<Slot> {
  proved require @is_hull(), @is_live(first)

  claim has_no_repeats(result)
  claim every slot: Slot { result.has(slot) == @is_live(slot) }

  var reached: List<Slot> = [first], seen = Set.of([first]), searched = 0
  while reached.get(searched) is some(here) {
    invariant searched >= 0 and reached.has(first) and has_no_repeats(reached)
    invariant every slot: Slot { seen.has(slot) == reached.has(slot) }
    invariant every slot in reached { @is_live(slot) }
    invariant every at, slot in reached { at >= searched or @stays_in(slot, reached) }

    spec before = reached
    for face in 0..4 {
      invariant before.is_prefix_of(reached) and has_no_repeats(reached)
      invariant every slot: Slot { seen.has(slot) == reached.has(slot) }
      invariant every slot in reached { @is_live(slot) }
      invariant every done in 0..face { reached.has(@link(here, done)) }

      prove @is_linked(here, face)
      neighbor = @slots[here].neighbors[face]
      if seen.add(neighbor) { reached.push(neighbor) }
    }

    searched += 1
  }

  prove every slot: Slot {
    if @is_live(slot) { reached.has(slot) }
  } by {
    links_reach_all(self, first, slot, reached)
  }

  reached
}
