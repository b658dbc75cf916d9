// Finds a name in a list, whatever its capitals. Only the letters A to Z have capitals here.

pub type Found = nowhere | at(Size) | several

// The keys are the list's names in lowercase.
pub type Index { places: Map<Text, Found> }

pub fn Index.new(names: [Text]) -> Index {
  var places = Map<Text, Found>()
  places.reserve(names.size)
  for place, name in names {
    edit found = places.get_or_insert(name.lower_ascii(), :nowhere)
    found = if found is :nowhere { :at(place) } else { :several }
  }

  Index { places }
}

pub fn Index.find(self, name: Str) -> Found { @places.get(name.lower_ascii()) else :nowhere }
