// The addresses that were brought in from an earlier site, and what each was imported for.
import json { Json }
import ../address { Address }
import ../catalog { Catalog, PhotoId }
import ../listing { Checksum }

pub type Target = photo(PhotoId) | picture(Checksum) | gallery(Address) | gone

// A picture stands for its photograph from the time that it's published.
pub fn Target.resolved(self, known: Catalog) -> Target {
  if self is :picture(checksum) and known.pictures.get(checksum) is some(id) {
    :photo(id)
  } else {
    self
  }
}

// `targets` is keyed by each address with one last slash, so /a and /a/ can't have two.
pub type Imports {
  pub readonly addresses: Set<Address>,
  pub readonly targets: Map<Address, Target>,
}
  claim every imported in @addresses { @targets.has(address.with_last_slash(imported)) }
  claim every slashed, _ in @targets { address.has_one_last_slash(slashed) }

pub Imports is Json

pub fn Imports.empty() -> Imports { Imports { addresses: Set(), targets: Map() } }

pub fn Imports.is_empty(self) -> Bool { @addresses.is_empty() and @targets.is_empty() }

pub fn Imports.add(edit self, imported: Address, target: Target) {
  @addresses.add(imported)
  @targets[address.with_last_slash(imported)] = target
}

pub fn Imports.resolved_targets(self, known: Catalog) -> Map<Address, Target> {
  claim every slashed: Address {
    result.get(slashed) == @targets.get(slashed)?.resolved(known)
  }

  Map.of_pairs(@targets.map((slashed, target) => (slashed, target.resolved(known))))
}
