// Why what's proved of each stage of `carry` adds up to what it promises.

part of promises

// Whether these are the traces that the text gives.
pub spec fn are_listed_in(all: [Listed], file: [u8], text: [u8]) -> Bool {
  opaque
  has_launches(text, file, all.map(trace => trace.launch)) and every index, trace in all {
    every id: Id {
      trace.functions.has(id)
        == (id < format.function_count(file) and listed(file, text, index)[id])
    }
  }
}

pub proof fn traces_are_listed(all: [Listed], found: [Trace], slots: [Slot]) {
  require carry.are_listed(all, found, slots), found.size > 0
  claim all.size > 0
  claim every file: List<u8> {
    every text: List<u8> {
      if traces.are_read_from(found, text, format.names(file), slots) {
        are_listed_in(all, file, text)
      }
    }
  }
}

// Whether what was read is what these three files say.
pub spec fn are_inputs_from(inputs: Inputs, old_image: [u8], new_image: [u8], text: [u8]) -> Bool {
  opaque
  format.is_valid(old_image)
    and format.is_valid(new_image)
    and are_listed_in(inputs.listed, old_image, text)
    and inputs.matched.is_between(old_image, new_image)
    and build.is_call_graph(inputs.callees, new_image)
    and inputs.new_names == format.names(new_image)
}

pub proof fn carrying_is_right(
  inputs: Inputs,
  carried: [Listed],
  depth: Int,
  max_gone: Int,
  new_text: [u8],
  launches: [Launch],
) {
  require depth >= 0, launches == inputs.listed.map(trace => trace.launch)
  require not carry.has_lost_more(inputs.listed, inputs.matched, max_gone)
  require carry.are_carried(carried, inputs.listed, inputs.matched, inputs.callees, depth)
  require carry.is_text_of(new_text, carried, inputs.new_names)
  claim every old_image: List<u8> {
    every new_image: List<u8> {
      every text: List<u8> {
        if are_inputs_from(inputs, old_image, new_image, text) {
          is_carried(old_image, new_image, text, depth, new_text, launches)
            and not is_too_different(old_image, new_image, text, max_gone)
        }
      }
    }
  } by {
    if are_inputs_from(inputs, old_image, new_image, text) {
      text_is_right(inputs, carried, old_image, new_image, text, depth, new_text)
      losses_are_counted(inputs, old_image, new_image, text, max_gone)
    }
  }
}

proof fn text_is_right(
  inputs: Inputs,
  carried: [Listed],
  old_image: [u8],
  new_image: [u8],
  text: [u8],
  depth: Int,
  new_text: [u8],
) {
  spec launches = inputs.listed.map(trace => trace.launch)

  require are_inputs_from(inputs, old_image, new_image, text), depth >= 0
  require carry.are_carried(carried, inputs.listed, inputs.matched, inputs.callees, depth)
  require carry.is_text_of(new_text, carried, inputs.new_names)

  claim is_carried(old_image, new_image, text, depth, new_text, launches)

  carry.text_reads_back(carried, inputs.new_names)
  prove every index in 0..launches.size {
    every j, is_listed in listed(new_image, new_text, index) {
      is_listed == carrying.has(old_image, new_image, listed(old_image, text, index), depth, j)
    }
  } by {
    carry.reached_as_the_rules_say(
      inputs.listed[index].functions,
      inputs.matched,
      inputs.callees,
      depth,
      old_image,
      new_image,
      listed(old_image, text, index),
    )
  }
}

proof fn losses_are_counted(
  inputs: Inputs,
  old_image: [u8],
  new_image: [u8],
  text: [u8],
  max_gone: Int,
) {
  require are_inputs_from(inputs, old_image, new_image, text)
  claim carry.has_lost_more(inputs.listed, inputs.matched, max_gone)
    == is_too_different(old_image, new_image, text, max_gone)

  matching.fates_follow_the_rules(inputs.matched, old_image, new_image)
  prove every id in 0..format.function_count(old_image) {
    carry.is_in_any(inputs.listed, id) == is_traced(old_image, text, id)
  } by {
    prove every index, trace in inputs.listed {
      trace.functions.has(Id(id)) == listed(old_image, text, index)[id]
    }
  }
}
