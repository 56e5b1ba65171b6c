// Says which ways of typing a name or a contact count as the same. Details are stored as they were
// typed, and these forms are only for comparing them.
import unicode

// Drops invisible marks, and turns each run of white space into one ordinary space.
fn visible(text: Str) -> Text {
  var shown = "", is_after_space = false
  for c in text.chars {
    if unicode.is_default_ignorable(c) { continue }
    if not c.is_space() { shown.push_char(c) } else if not is_after_space { shown.push(' ') }

    is_after_space = c.is_space()
  }

  shown
}

// Whether there's anything here but white space and invisible marks.
pub fn has_content(text: Str) -> Bool { not visible(text).is_blank() }

// Two contacts are the same just if this returns the same for both. It's empty for no contact.
pub fn key(text: Str) -> Text {
  // This accent would fold to a letter of its own, so that "ᾳ" matched "αι".
  iota_below = "\u{345}"
  decomposed = unicode.nfd(visible(text).trim())
  unicode.nfc(decomposed.split_text(iota_below).map(unicode.fold_simple).join(iota_below))
}

// Returns text that's the same in any case, and however its accents were typed. Unlike
// `unicode.name_key` it keeps spaces at the ends, so that "Ann " doesn't find Joanna.
pub fn folded(text: Str) -> Text { unicode.nfc(unicode.fold_full(unicode.nfd(text))) }
