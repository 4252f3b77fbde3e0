// What a name may be, and which spellings are the same name.
import unicode

pub type Name = Text where is_name(it), "can't be blank or have control characters"

// A card's name becomes a folder's, so it has the same rule as a clip's.
pub type FileName = Text
  where is_file_name(it), "can't be blank, . or .., or have slashes or control characters"

// Returns what's left of a name without its case, its spacing and the characters that can't be
// seen. Every rule about names goes by this, so that "Van" and "van " can't pass for two vehicles,
// and two cards can't share a folder on a drive that ignores case.
pub fn name_key(name: Str) -> Text {
  var visible = ""
  for c in name.chars {
    if c == blank_braille {
      visible.push(' ')
    } else if not unicode.is_default_ignorable(c) {
      visible.push_char(c)
    }
  }

  with_one_i(unicode.name_key(unicode.words(visible).join(" ")))
}

const blank_braille = '\u{2800}'
const dot_above = '\u{307}'

// Turkish pairs i with İ, and ı with I, so all four are one letter. In lower case, İ is an i with a
// separate dot, which may come after the letter's other accents.
fn with_one_i(lower_case: Str) -> Text {
  var key = "", is_on_i = false
  for c in unicode.nfd(lower_case.replace("ı", "i")).chars {
    if unicode.category(c) is not :nonspacing_mark | :spacing_mark { is_on_i = c == 'i' }
    if not (is_on_i and c == dot_above) { key.push_char(c) }
  }

  key
}

// A blank that one reader sees as a space is nothing at all to another, and no difference of that
// kind may make two vehicles out of one.
pub fn vehicle_key(name: Str) -> Text { name_key(name).replace(" ", "") }

// Compares the names of files and folders, from which Windows also drops any last dots and spaces.
pub fn path_key(name: Str) -> Text { name_key(name).trim_end_chars(ascii_set(". ")) }

fn is_name(text: Str) -> Bool {
  not name_key(text).is_empty() and not text.chars.any(c => c.is_unsafe_to_print())
}

fn is_file_name(text: Str) -> Bool {
  is_name(text) and name_key(text) is not "." | ".." and not text.has('/') and not text.has('\\')
}
