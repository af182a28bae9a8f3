// Names as people write them: which are the same, and how they sort.
import text_search
import unicode

// Whether two people who typed or pasted these meant the same name.
pub fn is_same_name(a: Str, b: Str) -> Bool { key_of(a) == key_of(b) }

fn key_of(name: Str) -> Text {
  var seen = "", follows_space = false
  for c in unicode.nfkd(name).chars {
    if leaves_a_mark(c) { seen.push_char(plainest(c, follows_space)) }
    follows_space = c == ' '
  }

  // Turkish pairs i with İ and ı with I, which name_key doesn't know.
  unicode.name_key(seen).replace("i\u{307}", "i").replace("ı", "i")
}

fn leaves_a_mark(c: Char) -> Bool {
  not (c.is_space() or c.is_unsafe_to_print() or unicode.is_default_ignorable(c))
}

// People type these for an apostrophe or a hyphen, or a phone or a word processor chooses them.
// They're written as codes, since they look alike.
fn plainest(c: Char, follows_space: Bool) -> Char {
  match c {
    '\u{2018}' | '\u{2019}' | '\u{201b}' => '\''  // single quotation marks
    '\u{2bb}' | '\u{2bc}' => '\''                 // letters that are drawn as those
    '\u{2032}' | '\u{2b9}' => '\''                // primes
    '\u{60}' => '\''                              // the grave accent
    '\u{301}' if follows_space => '\''            // the acute accent, which NFKD has put on a space
    '\u{2010}'..='\u{2015}' => '-'                // hyphens and dashes
    '\u{2043}' | '\u{2212}' => '-'                // the hyphen bullet and the minus sign
    else => c
  }
}

expect is_same_name("Maya Lund", " maya  LUND ")
expect not is_same_name("Maya Lund", "Maya Lind")

// Sorts names by their letters, without accents. If those tie, the first letter to differ decides,
// and a plain one comes before its accented forms.
pub fn order_of(name: Str) -> (Text, List<Text>) {
  lower = unicode.name_key(name)
  (text_search.fold(lower), unicode.graphemes(unicode.nfd(lower)).map(letter => Text(letter)))
}
