import random

// These are all different people, however alike some of them look.
const people: List<Text> = [
  "Maya Lund", "Maya Lind", "Maya Lund 2", "Maya J. Lund", "Jo O'Neil", "Anne-Marie Roy",
  "José Ruiz", "Jose Ruiz", "İpek Işık", "Jörg Strauß", "Οδυσσέας", "山田 花子", "山田 花代",
  "Jo ÓNeil", "Jo ÒNeil", "Jo ONeil", "Jo O-Neil", "Jó O'Neil", "Anne Marie Roy",
]

// README.md lists these.
const apostrophes = "'‘’\u{2bc}´`\u{2032}\u{201b}\u{2bb}\u{2b9}"
const hyphens = "-\u{2010}\u{2011}\u{2012}–—\u{2015}\u{2212}\u{2043}"

// Returns the marks, and each character that Unicode calls another form of one, such as a wide one.
fn every_form_of(marks: Str) -> List<Text> {
  var shapes = Set<Text>(), forms = List<Text>()
  for mark in marks.chars { shapes.add(unicode.nfkd("{mark}")) }
  for code in 0..0x10000 {
    c = Char.of(code) else continue
    if shapes.has(unicode.nfkd("{c}")) { forms.push("{c}") }
  }

  forms
}

const apostrophe_forms = every_form_of(apostrophes)
const hyphen_forms = every_form_of(hyphens)

// What a keyboard, a word processor or a paste may put between two letters.
const fillers: List<Text> = [
  " ", "\t", "\n", "\u{0}", "\u{a0}", "\u{ad}", "\u{2009}", "\u{200b}", "\u{200e}", "\u{202a}",
  "\u{202f}", "\u{2060}", "\u{3000}", "\u{fe0f}", "\u{feff}",
]

fn ways_to_type(c: Char) -> List<Text> {
  match c {
    ' ' => ["", " "]
    '\'' => apostrophe_forms
    '-' => hyphen_forms
    'M' => ["M", "m", "Ｍ"]
    'i' | 'İ' => ["i", "I", "İ"]
    else => ["{c}", unicode.upper("{c}"), unicode.lower("{c}"), unicode.nfd("{c}")]
  }
}

fn retyped(name: Str, seed: u64) -> Text {
  var dice = random.new(seed), typed = ""
  for c in name.chars {
    ways = ways_to_type(c)
    typed.add(ways[dice.below(ways.size)])
    if dice.below(5) == 0 { typed.add(fillers[dice.below(fillers.size)]) }
  }

  typed
}

test "however two names are typed, they match just if they're one person's" (seeds: [u64; 2]) {
  for a in people {
    for b in people {
      expect is_same_name(retyped(a, seeds[0]), retyped(b, seeds[1])) == (a == b)
    }
  }
}
