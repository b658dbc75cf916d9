test "a name is found whichever side has the capitals" {
  index = Index(["rail", each("tower_L", "TOWER_L", "tower_l")])
  expect index.find(each("tower_L", "TOWER_L", "tower_l", "ToWeR_l")) == :at(1)
}

test "every other character has to be the same" {
  index = Index(["tower_L", "Träger", "k", "rail end"])
  expect index.find("TRäGER") == :at(1)

  // U+212A is the Kelvin sign, whose lowercase in Unicode is k.
  expect index.find(each("TOWER-L", "TOWER_", "TOWER_LL", "TRÄGER", "\u{212a}", "RAIL  END"))
    == :nowhere
}

test "among the ASCII characters, only a letter has a second form" {
  (capitals, small) = ("ABCDEFGHIJKLMNOPQRSTUVWXYZ", "abcdefghijklmnopqrstuvwxyz")
  index = Index(List.filled_by(128, code => "{Char(u8(code))}"))
  for code in 0..128 {
    is_letter = capitals.bytes.has(u8(code)) or small.bytes.has(u8(code))
    expect index.find("{Char(u8(code))}") == if is_letter { :several } else { :at(code) }
  }
}

test "a name that fits several is never given one of their places" {
  names: List<Text> = ["ab", "c", "Ab", "aB", "AB"]
  index = Index(names[..each(3, 4, 5)])
  expect index.find("AB") == :several and index.find("C") == :at(1)
}
