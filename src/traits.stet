// Phones, languages and networks, and the pairs of them that need testing.
import json { Json }

pub type Name = Text
  where 1 <= it.size <= 80 and it == it.trim(),
    "must have 1 to 80 bytes, and no space at either end"

pub type Phones = List<Name>
  where it.size <= 2_000 and has_no_repeats(it), "must be at most 2,000 different names"

pub type Names = List<Name>
  where it.size <= 40 and has_no_repeats(it), "must be at most 40 different names"

fn has_no_repeats(names: [Name]) -> Bool { Set.of(names).size == names.size }

// The traits that the studio wants tested.
pub data Catalog is Json { phones: Phones, languages: Names, networks: Names }

// What one person plays with.
pub data Traits { phone: Name, language: Name, network: Name }

pub fn Catalog.lists(self, traits: Traits) -> Bool {
  @phones.has(traits.phone) and @languages.has(traits.language) and @networks.has(traits.network)
}
