// Says which ways of typing a name or a contact count as the same. Details are stored as they were
// typed, and these forms are only for comparing them.
import unicode

// Drops invisible marks, and turns each run of white space into one ordinary space.
fn visible(text: Str) -> Text {
  var shown = "", is_after_space = false
  for c in text.chars {
    if unicode.is_default_ignorable(c) { continue }
    if not c.is_space() { shown.push_char(c) } else if not is_after_space { shown.push(' ') }

    is_after_space = c.is_space()
  }

  shown
}

// Whether there's anything here but white space and invisible marks.
pub fn has_content(text: Str) -> Bool { not visible(text).is_blank() }

// Two contacts are the same just if this returns the same for both. It's empty for no contact.
pub fn key(text: Str) -> Text {
  claim if text == "" { result == "" }

  if text.is_empty() { return "" }

  // This accent would fold to a letter of its own, so that "ᾳ" matched "αι".
  iota_below = "\u{345}"
  decomposed = unicode.nfd(visible(text).trim())
  unicode.nfc(decomposed.split_text(iota_below).map(unicode.fold_simple).join(iota_below))
}

// A search finds a text if this form of the text contains this form of the search. It treats more
// as the same than `key` does, but keeps spaces at the ends, so that "Ann " doesn't find Joanna.
pub fn searchable(text: Str) -> Text {
  var merged = "", is_on_i = false
  for c in unicode.fold_full(unicode.nfd(visible(text))).chars {
    // By now "İ" is an "i" and a dot above, and an accent below may have come between them.
    is_on_i = c is 'i' | 'ı' or (is_on_i and unicode.category(c) is :nonspacing_mark)
    match c {
      '‘' | '’' | 'ʼ' => merged.push('\'')
      'ı' => merged.push('i')
      '\u{307}' if is_on_i => {}
      else => merged.push_char(c)
    }
  }

  unicode.nfc(merged)
}
