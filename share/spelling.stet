// Deciding when two names are the same. The cap depends on this, since an employer that counted as
// two could hold twice the seats.
import unicode
import ./council { Council, Employer }

// Names have the same key if they have the same letters and numbers, whatever their capitals,
// spacing and punctuation, and whichever keyboard they came from.
pub fn match_key(name: Str) -> Text {
  // Punctuation goes first, or ´ would become an accent. A letter's plain form can have more of it.
  var spelled = keep(unicode.nfkd(keep(name, is_spelling)), is_spelling)

  // A name such as ∞ has only its symbols to go by.
  if spelled.is_empty() { spelled = keep(name, is_visible) }

  var key = ""
  for char in unicode.fold_full(spelled).chars { key.push_char(as_latin(char)) }

  // In Turkish the capital of i is İ, and that of ı is I. `name_key` doesn't know, so all become i.
  unicode.name_key(key.replace("ı", "i").replace("i\u{307}", "i"))
}

pub fn is_same(name: Str, other: Str) -> Bool { match_key(name) == match_key(other) }

fn keep(name: Str, is_kept: fn(Char) -> Bool) -> Text {
  var kept = ""
  for char in name.chars {
    if is_kept(char) { kept.push_char(char) }
  }

  kept
}

fn is_visible(char: Char) -> Bool {
  not "{char}".is_blank() and not unicode.is_default_ignorable(char)
}

fn is_spelling(char: Char) -> Bool {
  match char {
    '+' | '#' | '＋' | '＃' => true  // C, C++ and C# are different names.
    '\u{2b9}'..='\u{2bf}' => false   // Unicode calls these apostrophes letters.
    else =>
      is_visible(char) and (unicode.is_word_char(char) or unicode.category(char) is :other_number)
  }
}

// The Cyrillic and Greek letters that look like a Latin one, in either case.
table as_latin(letter: Char) -> Char {
  'а' or 'α' => 'a'
  'в' or 'β' => 'b'
  'с'        => 'c'
  'е' or 'ε' => 'e'
  'н' or 'η' => 'h'
  'і' or 'ι' => 'i'
  'ј'        => 'j'
  'к' or 'κ' => 'k'
  'м' or 'μ' => 'm'
  'ν'        => 'n'
  'о' or 'ο' => 'o'
  'р' or 'ρ' => 'p'
  'ѕ'        => 's'
  'т' or 'τ' => 't'
  'х' or 'χ' => 'x'
  'у' or 'υ' => 'y'
  'ζ'        => 'z'
  else       => letter
}

// A blank means that the candidate is independent, and so do the usual words for that.
pub fn employer_named(name: Str) -> Employer? {
  claim if result is some(employer) { has_true_key(employer) }

  shown: Text = unicode.trim(name)
  employer = Employer { name: shown, match_key: match_key(shown) }
  match employer.match_key {
    "" | "independent" | "none" | "selfemployed" | "freelance" | "na" => none
    else => employer
  }
}

// The cap goes by the keys, and people read the names, so each key has to be its name's.
pub spec fn has_true_key(employer: Employer) -> Bool {
  opaque
  not employer.match_key.is_empty()
    and if match_key(employer.name) returns key { employer.match_key == key }
}

// The check that runs on each save, in src/invariants.stet, says this in its own words.
pub spec fn has_true_keys(council: Council) -> Bool {
  (every candidate in council.candidates {
    if candidate.employer is some(employer) { has_true_key(employer) }
  }) and every link in council.links { has_true_key(link.employer) and has_true_key(link.owner) }
}

expect match_key(each("Red Hat", " red  HAT ", "RedHat", "Red\u{a0}Hat", "Red\u{200b}Hat"))
  == "redhat"

expect match_key("SOCIÉTÉ") == match_key("Socie\u{301}te\u{301}")
expect match_key(each("Arçelik", "ARÇELİK", "ARÇELIK")) == "arçelik"
expect match_key("İş Bankası") == match_key(each("İŞ BANKASI", "iş bankası"))
expect match_key("Acme") != match_key("Acme Inc")
expect employer_named(each("", " ", "\u{a0}")) is none
expect employer_named(each("Self-employed", "self employed", "FREELANCE", "N/A", "n/a")) is none
expect employer_named(each("The Independent", "Freelancer.com", "NASA")) is not none
expect employer_named(" Acme ")?.name == "Acme"

test "every letter has the key of its capital, and every kind of space is ignored" {
  for code in 0..0x2_0000 {
    char = Char.of(code) else continue
    name = "a{char}z"
    expect match_key(unicode.upper(name)) == match_key(name)
    if char.is_space() { expect match_key(name) == "az" }
  }
}
