// Helpers that retype a name, a contact or a search in ways that shouldn't change what it matches.
// There are no tests here.
import random
import unicode

// Draws a character that has this Unicode property.
fn draw(property: Str, edit rng: random.Rng) -> Char {
  ranges = unicode.property_ranges(property) else panic("that's a property")
  at = rng.below(ranges.size / 2) * 2
  Char.of(u32(rng.between(ranges[at], ranges[at + 1]))) else panic("that's a character")
}

// Returns the text with each space as a run of any white space, perhaps with its accents as
// separate characters, and with invisible marks anywhere.
pub fn retyped(text: Str, edit rng: random.Rng) -> Text {
  var spaced = ""
  for c in (if rng.chance(0.5) { unicode.nfd(text) } else { copy text }).chars {
    if c != ' ' {
      spaced.push_char(c)
      continue
    }

    for _ in 0..=rng.below(3) { spaced.push_char(draw("White_Space", edit rng)) }
  }

  var typed = invisible_marks(edit rng)
  for c in spaced.chars { typed.add("{c}{invisible_marks(edit rng)}") }
  typed
}

fn invisible_marks(edit rng: random.Rng) -> Text {
  var marks = ""
  while rng.chance(0.2) {
    marks.push_char(draw("Default_Ignorable_Code_Point", edit rng))
  }

  marks
}

// Returns a name or a contact in any of the ways that make no difference to a removal or a plan.
pub fn retyped_detail(detail: Str, edit rng: random.Rng) -> Text {
  cased = if rng.chance(0.5) { detail.upper_ascii() } else { copy detail }
  retyped("{" ".repeat(rng.below(2))}{cased}{" ".repeat(rng.below(2))}", edit rng)
}
