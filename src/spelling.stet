// Deciding when two names are the same. The cap depends on this, since an employer that counted as
// two could hold twice the seats.
import unicode
import ../share/council { Employer }

// Names have the same key if they differ only in capitals, spacing or invisible characters.
pub fn match_key(name: Str) -> Text {
  var visible = ""
  for char in name.chars {
    is_space = "{char}".is_blank()
    if not is_space and not unicode.is_default_ignorable(char) { visible.push_char(char) }
  }

  // In Turkish the capital of i is İ, and that of ı is I. `name_key` doesn't know, so all become i.
  unicode.name_key(visible).replace("i\u{307}", "i").replace("ı", "i")
}

// A blank means that the candidate is independent.
pub fn employer_named(name: Str) -> Employer? {
  claim if result is some(employer) { has_true_key(employer) }

  shown: Text = unicode.trim(name)
  employer = Employer { name: shown, match_key: match_key(shown) }
  if employer.match_key.is_empty() { none } else { employer }
}

// The cap goes by the keys, and people read the names, so each key has to be its name's.
pub spec fn has_true_key(employer: Employer) -> Bool {
  opaque
  not employer.match_key.is_empty()
    and if match_key(employer.name) returns key { employer.match_key == key }
}

expect match_key(each("Red Hat", " red  HAT ", "RedHat", "Red\u{a0}Hat", "Red\u{200b}Hat"))
  == "redhat"

expect match_key("SOCIÉTÉ") == match_key("Socie\u{301}te\u{301}")
expect match_key(each("Arçelik", "ARÇELİK", "ARÇELIK")) == "arçelik"
expect match_key("İş Bankası") == match_key(each("İŞ BANKASI", "iş bankası"))
expect match_key("Acme") != match_key("Acme Inc")
expect employer_named(each("", " ", "\u{a0}")) is none
expect employer_named(" Acme ")?.name == "Acme"

test "every letter has the key of its capital, and every kind of space is ignored" {
  for code in 0..0x2_0000 {
    char = Char.of(code) else continue
    name = "a{char}z"
    expect match_key(unicode.upper(name)) == match_key(name)
    if char.is_space() { expect match_key(name) == "az" }
  }
}
