// Each list has ways to type one thing, which a reader couldn't tell apart or wouldn't try to.
const ways_to_type: [[Str]] = [
  ["", " ", ".", ", ", "\u{1}", "\u{2800}", "\u{200b}"],
  ["'", "\u{2019}", "\u{2018}", "\u{2bc}", "\u{2bb}", "\u{b4}", "`", "\u{2032}"],
  ["-", "\u{2010}", "\u{2011}", "\u{2013}", "\u{2014}", "\u{2212}", " - "],
  ["A", "a", "\u{410}", "\u{430}", "\u{391}", "\u{ff21}", "\u{1d400}"],
  ["B", "\u{412}", "\u{392}"],
  ["C", "c", "\u{421}", "\u{441}"],
  ["Ë", "E\u{308}", "\u{401}", "\u{451}"],
  ["H", "\u{41d}", "\u{397}"],
  ["I", "İ", "ı", "\u{406}", "\u{399}"],
  ["O", "o", "\u{41e}", "\u{43e}", "\u{39f}", "\u{3bf}"],
  ["P", "p", "\u{420}", "\u{440}", "\u{3a1}"],
  ["1", "\u{ff11}"],
  ["+", "\u{ff0b}"],
]

// Each keystroke picks one of those things, and then a way for each of two people to type it.
test "two people who type the same name get the same key" (keystrokes: List<(u8, u8, u8)>) {
  var one = "X", other = "X"
  for (thing, first_way, second_way) in keystrokes {
    ways = ways_to_type[Int(thing) % ways_to_type.size]
    one.add(ways[Int(first_way) % ways.size])
    other.add(ways[Int(second_way) % ways.size])
  }

  expect match_key(one) == match_key(other)
}

test "every form of a letter or a digit, such as a wide or a raised one, has its key" {
  for code in 0..0x2_0000 {
    char = Char.of(code) else continue
    if unicode.category(char).label[0] is not 'L' | 'N' { continue }
    name = "a{char}z"
    expect match_key(unicode.nfkc(name)) == match_key(name)
  }
}

// Otherwise a candidate would be skipped for a cap that isn't theirs.
test "names that read differently have different keys" {
  letters = "abcdefghijklmnopqrstuvwxyz0123456789+#éбджλπ語".chars.map(char => "{char}")
  for names in [letters, letters.map(letter => "C{letter}"), ["∞", "🤗", "-"]] {
    expect Set.of(names.map(name => match_key(name))).size == names.size
  }
}

// Otherwise their candidates would count as independent, and have no cap.
test "any name that can be seen is an employer" {
  for code in 0..0x2_0000 {
    char = Char.of(code) else continue
    is_hidden = "{char}".is_blank() or unicode.is_default_ignorable(char)
    expect (employer_named("{char}") is none) == is_hidden
  }
}
