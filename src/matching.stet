// Works out which function of a new build each function of an old one became.

import ./build { Build, Name, Shape }
import ./image { Id }

// A function that's kept or renamed has an id in the new build.
pub type Fate = kept(Id) | renamed(Id) | gone

pub fn Fate.new_id(self) -> Id? {
  match self {
    :kept(id) | :renamed(id) => id
    :gone => none
  }
}

pub type Matching {
  pub readonly fates: List<Fate>,     // For each function of the old build.
  pub readonly is_added: List<Bool>,  // For each function of the new one.
}

// A function is known by its name if both builds have that, and otherwise by its shape.
type Identity = name(Name) | shape(Shape)

pub fn Matching.of(old_build: Build, new_build: Build) -> Matching {
  (old_names, new_names) = (old_build.names(), new_build.names())
  pair(identities(old_build, old_names, new_names), identities(new_build, new_names, old_names))
}

fn identities(program: Build, names: [Name], other_names: [Name]) -> List<Identity> {
  others = Set.of(other_names)
  var all = List<Identity>()
  for id, name in names {
    all.push(if others.has(name) { :name(name) } else { :shape(program.shape(id)) })
  }

  all
}

// Matches two functions if each is the only one in its build that has their identity.
fn pair(take in_old: List<Identity>, take in_new: List<Identity>) -> Matching {
  var fates = List.filled(in_old.size, Fate.gone), is_added = List.filled(in_new.size, true)
  (old_holders, new_holders) = (holders(in_old), holders(in_new))
  for identity, holder in old_holders {
    if holder is :one(old_id) and new_holders.get(identity) is some(:one(new_id)) {
      fates[old_id] = if identity is :name(_) { :kept(new_id) } else { :renamed(new_id) }
      is_added[new_id] = false
    }
  }

  Matching { fates, is_added }
}

type Holder = one(Id) | several

fn holders(take all: List<Identity>) -> Map<Identity, Holder> {
  var found = Map<Identity, Holder>()
  for id, identity in take all {
    holder: Holder = if found.has(identity) { :several } else { :one(Id(id)) }
    found.put(identity, holder)
  }

  found
}
