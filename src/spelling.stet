// Names as people write them: which are the same, and how they sort.
import text_search
import unicode

// Whether two people who typed or pasted these meant the same name.
pub fn is_same_name(a: Str, b: Str) -> Bool { key_of(a) == key_of(b) }

fn key_of(name: Str) -> Text {
  var seen = ""

  // NFKD turns ´ into an accent on a space, which would land on the letter before once that's gone.
  for c in unicode.nfkd(name).replace(" \u{301}", "'").chars {
    if leaves_a_mark(c) { seen.push_char(plainest(c)) }
  }

  // Turkish pairs i with İ and ı with I, which name_key doesn't know.
  unicode.name_key(seen).replace("i\u{307}", "i").replace("ı", "i")
}

fn leaves_a_mark(c: Char) -> Bool {
  not (c.is_space() or c.is_unsafe_to_print() or unicode.is_default_ignorable(c))
}

// People type these for an apostrophe or a hyphen, or a phone or a word processor chooses them.
fn plainest(c: Char) -> Char {
  match c {
    '‘' | '’' | '‛' | '`' | '′' | '\u{2b9}' | '\u{2bb}' | '\u{2bc}' => '\''
    '\u{2010}'..='\u{2015}' | '\u{2043}' | '\u{2212}' => '-'
    else => c
  }
}

expect is_same_name("Maya Lund", " maya  LUND ")
expect not is_same_name("Maya Lund", "Maya Lind")

// Sorts names by their letters, without accents. If those tie, the first letter to differ decides,
// and a plain one comes before its accented forms.
pub fn order_of(name: Str) -> (Text, List<Text>) {
  lower = unicode.name_key(name)
  (text_search.fold(lower), unicode.graphemes(unicode.nfd(lower)).map(letter => Text(letter)))
}
