// Why pairing functions by their identities follows the rules for keeping and renaming.

part of matching

spec fn are_identities(all: [Identity], names: [Name], other_names: [Name], file: [u8]) -> Bool {
  all.size == names.size and every k, identity in all {
    match identity {
      :name(name) => other_names.has(names[k]) and name == names[k]
      :shape(shape) => not other_names.has(names[k]) and shape == carrying.shape(file, k)
    }
  }
}

spec fn is_only(all: [Identity], k: Int) -> Bool {
  0 <= k < all.size and every other in 0..all.size { other == k or all[other] != all[k] }
}

spec fn are_holders(found: Map<Identity, Holder>, all: [Identity]) -> Bool {
  every k, identity in all {
    found.has(identity) and (found[identity] is :one(_) or not is_only(all, k))
  }
    and every identity, holder in found {
      match holder {
        :one(id) => is_only(all, id) and all[id] == identity
        :several => all.has(identity)
      }
    }
}

spec fn is_pair(in_old: [Identity], i: Int, in_new: [Identity], j: Int) -> Bool {
  is_only(in_old, i) and is_only(in_new, j) and in_old[i] == in_new[j]
}

spec fn has_the_pairs(matched: Matching, in_old: [Identity], in_new: [Identity]) -> Bool {
  matched.fates.size == in_old.size
    and matched.is_added.size == in_new.size
    and every i, fate in matched.fates {
      if fate.new_id() is some(j) {
        is_pair(in_old, i, in_new, j) and (fate is :kept(_)) == (in_old[i] is :name(_))
      } else {
        every j in 0..in_new.size { not is_pair(in_old, i, in_new, j) }
      }
    }
}

proof fn pairs_follow_the_rules(
  matched: Matching,
  in_old: [Identity],
  in_new: [Identity],
  old_image: [u8],
  new_image: [u8],
) {
  require format.is_valid(old_image), format.is_valid(new_image)
  require are_identities(in_old, format.names(old_image), format.names(new_image), old_image)
  require are_identities(in_new, format.names(new_image), format.names(old_image), new_image)
  require has_the_pairs(matched, in_old, in_new)
  claim matched.is_between(old_image, new_image)

  only_ones(in_old, old_image, new_image)
  only_ones(in_new, new_image, old_image)
}

proof fn only_ones(all: [Identity], file: [u8], other: [u8]) {
  require format.is_valid(file), are_identities(all, format.names(file), format.names(other), file)
  claim every k in 0..all.size {
    is_only(all, k) == (carrying.is_kept(file, k, other) or carrying.stands_out(file, k, other))
  }
}

pub proof fn fates_follow_the_rules(matched: Matching, old_image: [u8], new_image: [u8]) {
  require matched.is_between(old_image, new_image)
  claim matched.fates.size == function_count(old_image)
    and matched.is_added.size == function_count(new_image)
  claim every i, fate in matched.fates {
    every j in 0..matched.is_added.size {
      (fate.new_id() is some(id) and id == j) == carrying.became(old_image, i, new_image, j)
    }
  }

  claim every i, fate in matched.fates {
    (fate is :gone) == carrying.is_gone(old_image, i, new_image)
  }

  claim every j, is_added in matched.is_added {
    is_added == carrying.is_added(old_image, new_image, j)
  }

  prove every i, fate in matched.fates {
    if fate.new_id() is some(id) {
      id < matched.is_added.size and carrying.became(old_image, i, new_image, id)
    }
  }
}
