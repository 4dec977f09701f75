// Why what's proved of each stage adds up to what the commands promise.

part of promises

// Whether the layout and the traces are what these two files say.
pub spec fn are_read_from(parts: Layout, found: [Trace], file: [u8], text: [u8]) -> Bool {
  opaque
  format.is_valid(file)
    and parts.describes(file)
    and found.size > 0
    and text.last() == '\n'
    and traces.are_read_from(found, trace_format.lines(text), format.names(file), parts.slots)
}

// Whether this is the file that's written for an outcome.
pub spec fn is_written_for(outcome: Outcome, old_image: [u8], new_image: [u8]) -> Bool {
  opaque
  placed = outcome.placed else return new_image == old_image
  relinking.is_relinked(old_image, new_image, placed.order)
    and format.function_starts(new_image) == placed.starts
}

pub proof fn original_is_counted(
  parts: Layout,
  found: [Trace],
  file: [u8],
  text: [u8],
  counts: Counts,
  page_size: Int,
) {
  require are_read_from(parts, found, file, text),
    pages.are_exact(counts, found, parts.slots, parts.starts, page_size)
  claim are_exact(found.map(trace => trace.launch), counts, file, text, page_size)

  counts_are_exact(found, parts.slots, file, text, counts, page_size)
}

proof fn counts_are_exact(
  found: [Trace],
  slots: [Slot],
  file: [u8],
  text: [u8],
  counts: Counts,
  page_size: Int,
) {
  require format.is_valid(file), found.size > 0, text.last() == '\n'
  require traces.are_read_from(found, trace_format.lines(text), format.names(file), slots)
  require pages.are_exact(counts, found, slots, format.function_starts(file), page_size)
  claim are_exact(found.map(trace => trace.launch), counts, file, text, page_size)

  prove every index, trace in found { pages.uses(trace, slots) == listed(file, text, index) }
}

pub proof fn outcome_is_right(
  parts: Layout,
  found: [Trace],
  outcome: Outcome,
  old_image: [u8],
  text: [u8],
  new_image: [u8],
  told: Comparison,
  page_size: Int,
) {
  require are_read_from(parts, found, old_image, text), outcome.is_right(parts, found, page_size)
  require is_written_for(outcome, old_image, new_image)
  require told.launches == found.map(trace => trace.launch),
    told.before == outcome.before,
    told.after == outcome.after
  claim is_reordered(old_image, text, page_size, new_image, told)

  original_is_counted(parts, found, old_image, text, outcome.before, page_size)
  if outcome.placed is some(placed) {
    slots = reorder.slots_in(placed.order, parts)
    relinking.stays_valid(old_image, new_image, placed.order)
    moved_names(
      found,
      trace_format.lines(text),
      parts.slots,
      old_image,
      new_image,
      placed.order,
      slots,
    )
    counts_are_exact(found, slots, new_image, text, outcome.after, page_size)
  }
}

pub proof fn first_stays_first(
  outcome: Outcome,
  id: Id,
  name: [u8],
  old_image: [u8],
  new_image: [u8],
) {
  require is_written_for(outcome, old_image, new_image), format.names(old_image).get(id) == name
  require if outcome.placed is some(placed) { placed.order.first() == id }
  require format.is_valid(old_image)
  claim is_put_first(name, old_image, new_image)
  claim (format.names(new_image).first() == name) == (id == 0 or outcome.placed is not none)
}

// The same traces would be read for the new image, if each name kept its slot.
proof fn moved_names(
  found: [Trace],
  lines: [List<u8>],
  old_slots: [Slot],
  old_image: [u8],
  new_image: [u8],
  order: [Id],
  slots: [Slot],
) {
  require traces.are_read_from(found, lines, format.names(old_image), old_slots),
    relinking.is_relinked(old_image, new_image, order)
  require slots == order.map(id => old_slots.get(id) else 0)
  claim traces.are_read_from(found, lines, format.names(new_image), slots)

  (old_names, new_names) = (format.names(old_image), format.names(new_image))
  relinking.names_move(old_image, new_image, order)
  prove every name in old_names { new_names.has(name) }
}
