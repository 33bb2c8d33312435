// Phones, languages and networks, and the pairs of them that need testing.
import json { Json }

pub type Name = Text
  where 1 <= it.size <= 80 and it == it.trim(),
    "must have 1 to 80 bytes, and no space at either end"

pub type Phones = List<Name>
  where it.size <= 2_000 and has_no_repeats(it), "must be at most 2,000 different names"

pub type Names = List<Name>
  where it.size <= 40 and has_no_repeats(it), "must be at most 40 different names"

fn has_no_repeats(names: [Name]) -> Bool { Set.of(names).size == names.size }

// The traits that the studio wants tested.
pub data Catalog is Json { phones: Phones, languages: Names, networks: Names }

// What one person plays with.
pub data Traits { phone: Name, language: Name, network: Name }
pub Traits is Ordered

// A catalog that's quick to search, since a round looks up every volunteer.
pub type Listed { phones: Set<Name>, languages: Set<Name>, networks: Set<Name> }

pub spec fn lists_all(catalog: Catalog, traits: Traits) -> Bool {
  catalog.phones.has(traits.phone)
    and catalog.languages.has(traits.language)
    and catalog.networks.has(traits.network)
}

pub fn Catalog.listed(self) -> Listed {
  claim every traits: Traits { result.has_all(traits) == lists_all(self, traits) }
  claim every item: Trait { result.has(item) == is_listed(self, item) }
  claim every pair: Pair {
    if is_pair(pair) { result.has_both(pair) == is_wanted(self, pair) }
  }

  Listed { phones: Set.of(@phones), languages: Set.of(@languages), networks: Set.of(@networks) }
}

pub fn Listed.has_all(self, traits: Traits) -> Bool {
  @phones.has(traits.phone) and @languages.has(traits.language) and @networks.has(traits.network)
}

pub type Kind = phone | language | network
pub data Trait { kind: Kind, name: Name }

// Two traits of different kinds, in the order of `Kind`.
pub data Pair { first: Trait, second: Trait }

pub spec fn is_pair(pair: Pair) -> Bool { Int(pair.first.kind) < Int(pair.second.kind) }

spec fn has_trait(traits: Traits, item: Trait) -> Bool {
  match item.kind {
    :phone => traits.phone == item.name
    :language => traits.language == item.name
    :network => traits.network == item.name
  }
}

pub spec fn has_both(traits: Traits, pair: Pair) -> Bool {
  is_pair(pair) and has_trait(traits, pair.first) and has_trait(traits, pair.second)
}

pub fn Traits.pairs(self) -> List<Pair> {
  claim every pair: Pair { result.has(pair) == has_both(self, pair) }

  phone = Trait { kind: :phone, name: @phone }
  language = Trait { kind: :language, name: @language }
  network = Trait { kind: :network, name: @network }
  [
    Pair { first: phone, second: language },
    Pair { first: phone, second: network },
    Pair { first: language, second: network },
  ]
}

// The name of their trait of the kind that the pair leaves out.
pub fn Traits.third(self, pair: Pair) -> Name {
  claim every kind: Kind {
    if is_pair(pair) and kind != pair.first.kind and kind != pair.second.kind {
      has_trait(self, Trait { kind, name: result })
    }
  }

  match (pair.first.kind, pair.second.kind) {
    (:phone, :language) => @network
    (:phone, :network) => @language
    else => @phone
  }
}

pub spec fn is_listed(catalog: Catalog, item: Trait) -> Bool {
  match item.kind {
    :phone => catalog.phones.has(item.name)
    :language => catalog.languages.has(item.name)
    :network => catalog.networks.has(item.name)
  }
}

pub fn Listed.has(self, item: Trait) -> Bool {
  match item.kind {
    :phone => @phones.has(item.name)
    :language => @languages.has(item.name)
    :network => @networks.has(item.name)
  }
}

pub fn Listed.has_both(self, pair: Pair) -> Bool { @has(pair.first) and @has(pair.second) }

pub spec fn is_wanted(catalog: Catalog, pair: Pair) -> Bool {
  is_pair(pair) and is_listed(catalog, pair.first) and is_listed(catalog, pair.second)
}

pub fn Catalog.pairs(self) -> List<Pair> {
  claim every pair: Pair { result.has(pair) == is_wanted(self, pair) }

  phones = of_kind(:phone, @phones)
  languages = of_kind(:language, @languages)
  networks = of_kind(:network, @networks)
  all_pairs(phones, languages) + all_pairs(phones, networks) + all_pairs(languages, networks)
}

pub fn of_kind(kind: Kind, names: [Name]) -> List<Trait> {
  claim every item: Trait {
    result.has(item) == (item.kind == kind and names.has(item.name))
  }

  names.map(name => Trait { kind, name })
}

fn all_pairs(firsts: [Trait], seconds: [Trait]) -> List<Pair> {
  claim every pair: Pair {
    result.has(pair) == (firsts.has(pair.first) and seconds.has(pair.second))
  }

  var pairs = List<Pair>()
  for first in firsts {
    for second in seconds { pairs.push(Pair { first, second }) }
  }

  pairs
}
