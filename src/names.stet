// Finds a name in a list, whatever its capitals. Only the letters A to Z have capitals here.

pub type Found = nowhere | at(Size) | several

fn Found.and_at(self, place: Size) -> Found {
  if self is :nowhere { :at(place) } else { :several }
}

// The keys are the list's names in lowercase.
pub type Index { places: Map<Text, Found> }

pub fn Index.new(names: [Text]) -> Index {
  claim result.is_of(names)

  var places = Map<Text, Found>()
  places.reserve(names.size)
  for place, name in names {
    invariant every key: Text { is_right(places.get(key) else :nowhere, key, names[..place]) }

    prove every key: Text {
      had = places.get(key) else :nowhere
      is_right(
        if key == name.lower_ascii() { had.and_at(place) } else { had },
        key,
        names[..place + 1],
      )
    } by {
      one_more(places.get(key) else :nowhere, key, names, place)
    }

    edit found = places.get_or_insert(name.lower_ascii(), :nowhere)
    found = found.and_at(place)
  }

  Index { places }
}

pub fn Index.find(self, name: Str) -> Found { @places.get(name.lower_ascii()) else :nowhere }

pub spec fn Index.is_of(self, names: [Text]) -> Bool {
  every key: Text { is_right(@places.get(key) else :nowhere, key, names) }
}

// `found` says which of the names have this key.
spec fn is_right(found: Found, key: Text, names: [Text]) -> Bool {
  match found {
    :nowhere => every name in names { name.lower_ascii() != key }
    :at(place) => place < names.size
      and every i, name in names { (name.lower_ascii() == key) == (i == place) }
    :several => names.count(name => name.lower_ascii() == key) >= 2
  }
}

proof fn one_more(had: Found, key: Text, names: [Text], place: Size) {
  require place < names.size, is_right(had, key, names[..place])

  claim is_right(
    if key == names[place].lower_ascii() { had.and_at(place) } else { had },
    key,
    names[..place + 1],
  )

  before = names[..place].count(name => name.lower_ascii() == key)
  prove names[..place + 1] == names[..place] + [names[place]]
  prove names[..place + 1].count(name => name.lower_ascii() == key)
    == before + if names[place].lower_ascii() == key { 1 } else { 0 }
  prove if had is :at(first) { names[..place][first].lower_ascii() == key and before >= 1 }
}

// Two names are alike if they differ only in their capitals.
pub spec fn are_alike(a: Text, b: Text) -> Bool { a.lower_ascii() == b.lower_ascii() }

// This says just what that means, byte by byte.
pub proof fn only_a_to_z_have_capitals(a: Text, b: Text) {
  claim are_alike(a, b)
    == (a.size == b.size and every i in 0..a.size {
      a[i] == b[i] or is_capital_of(a[i], b[i]) or is_capital_of(b[i], a[i])
    })
}

spec fn is_capital_of(capital: u8, small: u8) -> Bool {
  'A' <= capital <= 'Z' and Int(capital) - 'A' == Int(small) - 'a'
}
