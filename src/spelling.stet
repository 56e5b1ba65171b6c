// Says which ways of typing a name or a contact count as the same. Details are stored as they were
// typed, and these two forms are only for comparing them:
//
// - `comparable` is for matching a whole name or contact, as a removal and a plan do. It's the
//   stricter, since a false match would cancel someone else's booking.
// - `searchable` is for finding part of one, as a search does.
//
// Both ignore invisible marks, the kind and amount of white space between words, case, and whether
// an accent was typed as one character or two. The accents themselves count.
import unicode

// Drops invisible marks, and turns each run of white space into one ordinary space.
fn visible(text: Str) -> Text {
  var shown = "", is_after_space = false
  for c in text.chars {
    if unicode.is_default_ignorable(c) { continue }
    if not c.is_space() { shown.push_char(c) } else if not is_after_space { shown.push(' ') }

    is_after_space = c.is_space()
  }

  shown
}

// Whether there's anything here but white space and invisible marks.
pub fn has_content(text: Str) -> Bool { not visible(text).is_blank() }

// Two names, or two contacts, are the same just if this returns the same for both. It drops spaces
// at the ends, so it's empty for a blank text. Case is folded one letter for one letter, so "ß"
// doesn't match "ss".
pub fn comparable(text: Str) -> Text {
  claim if text == "" { result == "" }

  if text.is_empty() { return "" }

  // This accent would fold to a letter of its own, so that "ᾳ" matched "αι". So only the text
  // around it is folded.
  iota_below = "\u{345}"
  decomposed = unicode.nfd(visible(text).trim())
  unicode.nfc(decomposed.split_text(iota_below).map(unicode.fold_simple).join(iota_below))
}

// A search finds a text if this form of the text contains this form of the search. Unlike
// `comparable`, it takes "ß" for "ss", all apostrophes for one, and the Turkish i's for "i". It
// keeps spaces at the ends, so that "Ann " doesn't find Joanna.
pub fn searchable(text: Str) -> Text {
  var merged = "", is_on_i = false
  for c in unicode.fold_full(unicode.nfd(visible(text))).chars {
    // By now "İ" is an "i" and a dot above, and an accent below may have come between them.
    is_on_i = c is 'i' | 'ı' or (is_on_i and unicode.category(c) is :nonspacing_mark)
    match c {
      '‘' | '’' | 'ʼ' => merged.push('\'')
      'ı' => merged.push('i')
      '\u{307}' if is_on_i => {}
      else => merged.push_char(c)
    }
  }

  unicode.nfc(merged)
}
