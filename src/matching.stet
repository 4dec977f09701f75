// Works out which function of a new build each function of an old one became.

part proofs/matching

import ./build { Build, Name, Shape }
import ./carrying
import ./format { function_count }
import ./image { Id }

// A function that's kept or renamed has an id in the new build.
pub type Fate = kept(Id) | renamed(Id) | gone

pub fn Fate.new_id(self) -> Id? {
  match self {
    :kept(id) | :renamed(id) => id
    :gone => none
  }
}

pub type Matching {
  pub readonly fates: List<Fate>,     // For each function of the old build.
  pub readonly is_added: List<Bool>,  // For each function of the new one.
}
  // No two functions are matched to one.
  claim every j in 0..@fates.size {
    every i in 0..j {
      @fates[i] is :gone or @fates[i].new_id() != @fates[j].new_id()
    }
  }

  claim every fate in @fates {
    if fate.new_id() is some(id) { id < @is_added.size and not @is_added[id] }
  }

  claim every id, is_added in @is_added {
    is_added or any fate in @fates { fate.new_id() is some(matched) and matched == id }
  }

// Whether just the functions that README.md calls kept and renamed are.
pub spec fn Matching.is_between(self, old_image: [u8], new_image: [u8]) -> Bool {
  opaque
  @fates.size == function_count(old_image)
    and @is_added.size == function_count(new_image)
    and every i, fate in @fates {
      every j in 0..@is_added.size {
        (fate is :kept(id) and id == j) == (format.name(old_image, i) == format.name(new_image, j))
          and (fate is :renamed(id) and id == j) == carrying.is_renamed(old_image, i, new_image, j)
      }
    }
}

// A function is known by its name if both builds have that, and otherwise by its shape.
type Identity = name(Name) | shape(Shape)

pub fn Matching.of(old_build: Build, new_build: Build) -> Matching {
  claim every old_image: List<u8> {
    every new_image: List<u8> {
      if succeeds and old_build.is_of(old_image) and new_build.is_of(new_image) {
        result.is_between(old_image, new_image)
      }
    }
  }

  (old_names, new_names) = (old_build.names(), new_build.names())
  in_old = identities(old_build, old_names, new_names)
  in_new = identities(new_build, new_names, old_names)
  spec (all_old, all_new) = (in_old, in_new)
  matched = pair(in_old, in_new)
  prove every old_image: List<u8> {
    every new_image: List<u8> {
      if old_build.is_of(old_image) and new_build.is_of(new_image) {
        matched.is_between(old_image, new_image)
      }
    }
  } by {
    if old_build.is_of(old_image) and new_build.is_of(new_image) {
      pairs_follow_the_rules(matched, all_old, all_new, old_image, new_image)
    }
  }

  matched
}

fn identities(program: Build, names: [Name], other_names: [Name]) -> List<Identity> {
  claim every contents: List<u8> {
    if succeeds and program.is_of(contents) { are_identities(result, names, other_names, contents) }
  }

  others = Set.of(other_names)
  var all = List<Identity>()
  for id, name in names {
    all.push(if others.has(name) { :name(name) } else { :shape(program.shape(id)) })
  }

  all
}

// Matches two functions if each is the only one in its build that has their identity.
fn pair(take in_old: List<Identity>, take in_new: List<Identity>) -> Matching {
  claim has_the_pairs(result, in_old, in_new)

  spec (all_old, all_new) = (in_old, in_new)
  var fates = List.filled(in_old.size, Fate.gone), is_added = List.filled(in_new.size, true)
  (old_holders, new_holders) = (holders(in_old), holders(in_new))
  for identity, holder in old_holders {
    invariant every i, fate in fates {
      if fate.new_id() is some(j) {
        is_pair(all_old, i, all_new, j)
          and not is_added[j]
          and (fate is :kept(_)) == (all_old[i] is :name(_))
      } else {
        _rest.has(all_old[i]) or every j in 0..all_new.size { not is_pair(all_old, i, all_new, j) }
      }
    }

    if holder is :one(old_id) and new_holders.get(identity) is some(:one(new_id)) {
      fates[old_id] = if identity is :name(_) { :kept(new_id) } else { :renamed(new_id) }
      is_added[new_id] = false
    }
  }

  Matching { fates, is_added }
}

type Holder = one(Id) | several

fn holders(take all: List<Identity>) -> Map<Identity, Holder> {
  claim are_holders(result, all)

  var found = Map<Identity, Holder>()
  for id, identity in take all {
    invariant are_holders(found, (old all)[..id])

    holder: Holder = if found.has(identity) { :several } else { :one(Id(id)) }
    found.put(identity, holder)
  }

  found
}
