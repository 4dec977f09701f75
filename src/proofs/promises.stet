// Why what's proved of each stage adds up to what the commands promise.

part of promises

// Whether the layout and the traces are what these two files say.
pub spec fn are_read_from(parts: Layout, found: [Trace], file: [u8], text: [u8]) -> Bool {
  opaque
  format.is_valid(file)
    and parts.describes(file)
    and traces.are_read_from(found, text, format.names(file), parts.slots)
}

// Whether this is the file that's written for an outcome.
pub spec fn is_written_for(outcome: Outcome, old_image: [u8], new_image: [u8]) -> Bool {
  opaque
  placed = outcome.placed else return new_image == old_image
  relinking.is_relinked(old_image, new_image, placed.order)
    and format.function_starts(new_image) == placed.starts
}

pub proof fn counting_is_right(parts: Layout, found: [Trace], counts: Counts, page_size: Int) {
  spec launches = found.map(trace => trace.launch)

  require pages.are_exact(counts, found, parts.slots, parts.starts, page_size)

  claim every file: List<u8> {
    every text: List<u8> {
      if are_read_from(parts, found, file, text) {
        are_exact(launches, counts, file, text, page_size)
      }
    }
  } by {
    if are_read_from(parts, found, file, text) {
      counts_are_exact(found, parts.slots, file, text, counts, page_size)
    }
  }
}

proof fn counts_are_exact(
  found: [Trace],
  slots: [Slot],
  file: [u8],
  text: [u8],
  counts: Counts,
  page_size: Int,
) {
  require format.is_valid(file)
  require traces.are_read_from(found, text, format.names(file), slots)
  require pages.are_exact(counts, found, slots, format.function_starts(file), page_size)
  claim are_exact(found.map(trace => trace.launch), counts, file, text, page_size)

  prove every index, trace in found { pages.uses(trace, slots) == listed(file, text, index) }
}

pub proof fn ordering_is_right(
  parts: Layout,
  found: [Trace],
  outcome: Outcome,
  new_image: [u8],
  told: Comparison,
  page_size: Int,
) {
  require outcome.is_right(parts, found, page_size)
  require told.launches == found.map(trace => trace.launch),
    told.before == outcome.before,
    told.after == outcome.after
  claim every old_image: List<u8> {
    every text: List<u8> {
      if are_read_from(parts, found, old_image, text)
          and is_written_for(outcome, old_image, new_image) {
        is_reordered(old_image, text, page_size, new_image, told)
      }
    }
  } by {
    if are_read_from(parts, found, old_image, text)
        and is_written_for(outcome, old_image, new_image) {
      outcome_is_right(parts, found, outcome, old_image, text, new_image, told, page_size)
    }
  }
}

proof fn outcome_is_right(
  parts: Layout,
  found: [Trace],
  outcome: Outcome,
  old_image: [u8],
  text: [u8],
  new_image: [u8],
  told: Comparison,
  page_size: Int,
) {
  require are_read_from(parts, found, old_image, text), outcome.is_right(parts, found, page_size)
  require is_written_for(outcome, old_image, new_image)
  require told.launches == found.map(trace => trace.launch),
    told.before == outcome.before,
    told.after == outcome.after
  claim is_reordered(old_image, text, page_size, new_image, told)

  counts_are_exact(found, parts.slots, old_image, text, outcome.before, page_size)
  if outcome.placed is some(placed) {
    slots = reorder.slots_in(placed.order, parts)
    relinking.stays_valid(old_image, new_image, placed.order)
    moved_names(found, text, parts.slots, old_image, new_image, placed.order, slots)
    counts_are_exact(found, slots, new_image, text, outcome.after, page_size)
  }
}

pub proof fn first_stays_first(outcome: Outcome, id: Id, new_image: [u8]) {
  require if outcome.placed is some(placed) { placed.order.first() == id }
  claim every old_image: List<u8> {
    if format.is_valid(old_image)
        and is_written_for(outcome, old_image, new_image)
        and format.names(old_image).get(id) is some(name) {
      is_put_first(name, old_image, new_image)
        and (format.names(new_image).first() == name) == (id == 0 or outcome.placed is not none)
    }
  }
}

// The same traces would be read for the new image, if each name kept its slot.
proof fn moved_names(
  found: [Trace],
  text: [u8],
  old_slots: [Slot],
  old_image: [u8],
  new_image: [u8],
  order: [Id],
  slots: [Slot],
) {
  require traces.are_read_from(found, text, format.names(old_image), old_slots),
    relinking.is_relinked(old_image, new_image, order)
  require slots == order.map(id => old_slots.get(id) else 0)
  claim traces.are_read_from(found, text, format.names(new_image), slots)

  (old_names, new_names) = (format.names(old_image), format.names(new_image))
  relinking.names_move(old_image, new_image, order)
  prove every name in old_names { new_names.has(name) }
}
