// Which spellings count as the same. Contacts are tried through a removal's own lookup, so that its
// index is tested too. search.tests tries what a search finds, on the server.
import random
import unicode
import ./removal
import ./spelling_variants { retyped_detail }
import ./state { Booking, State, Visitor }
import ./turnout

test comparable {
  " Ann \u{a0}LEE\u{200b} " => "ann lee"
  "ZOE\u{308}"              => "zoë"
  "Strauß"                  => "strauß"
  "O’Brien"                 => "o’brien"
  "Yılmaz"                  => "yılmaz"
  "ᾳ"                       => "ᾳ"
  " \u{202a}"               => ""
}

test searchable {
  " Ann \u{a0}LEE\u{200b} " => " ann lee "
  "ZOE\u{308}"              => "zoë"
  "Strauß"                  => "strauss"
  "O’Brien"                 => "o'brien"
  "Yılmaz"                  => "yilmaz"
  "İbrahim"                 => "ibrahim"
}

// Each booking is alone in a slot, whose id is its position in `contacts`. Their name is also a
// contact that's looked up below, which mustn't find them by it.
fn state_with_contacts(contacts: [Text]) -> State {
  var state = State {}
  for i, contact in contacts {
    visitor = Visitor { name: "Zoë", contact }
    booking = Booking { visitor, booked_at: Moment.epoch(), category: turnout.categories[0] }
    state.bookings.insert((i.zero_pad(6), "a"), booking)
  }

  state
}

fn positions_with(state: State, contact: Str) -> List<Int> {
  removal.keys_with_contact(state, contact)
    .map(key => key.0.to_int() else panic("that's a position"))
}

test "bookings are found by their whole contact, in any case and however its accents were typed" {
  // This grows the most when it's folded, and still has to fit in an index's key.
  longest = "\u{1d160}".repeat(300)
  state = state_with_contacts([
    "Zoë",
    "ZOE\u{308}",
    "zoe",
    "zoë ",
    "chloë zoë",
    "Strauß",
    copy longest,
    "",
  ])
  expect positions_with(state, "zoË") == [0, 1, 3]
  expect positions_with(state, "STRAUß") == [5]
  expect positions_with(state, "STRAUSS") == []
  expect positions_with(state, longest) == [6]
  expect positions_with(state, "") == []
}

// No two of these are the same contact, though some look it. The first is no contact at all.
const look_alikes: List<Text> = [
  "",
  "555 0100",
  "5550100",
  "55 50100",
  "555 01 00",
  "555 010",
  "555-0100",
  "555\u{1f}0100",
  "555\u{2800}0100",
  "５５５ 0100",
  "zoë",
  "zoe",
  "zoe \u{308}",
  "o'neil",
  "o’neil",
  "ali",
  "alı",
]

test "however contacts were typed, one finds all that are the same and no other" (seed: u64) {
  var rng = random.new(seed)
  meant = List.filled_by(40, _ => rng.below(look_alikes.size))
  state = state_with_contacts(meant.map(which => retyped_detail(look_alikes[which], edit rng)))
  for which, contact in look_alikes {
    same = List.filled_by(meant.size, i => i).filter(i => meant[i] == which and contact != "")
    expect positions_with(state, retyped_detail(contact, edit rng)) == same
  }
}

// Returns every letter that has another case, as the one character that it's usually typed as.
fn cased_letters() -> List<Char> {
  var letters = List<Char>()
  for code in 0..=0x1ffff {
    c = Char.of(u32(code)) else continue
    has_cases = unicode.upper("{c}") != "{c}" or unicode.lower("{c}") != "{c}"
    if has_cases and unicode.is_letter(c) and unicode.nfc("{c}") == "{c}" { letters.push(c) }
  }

  letters
}

test "in every alphabet, a letter finds its other cases, and never another letter or several" {
  letters = cased_letters()
  spelled_out = letters
    .flat_map(c => [unicode.upper("{c}"), unicode.fold_full("{c}")])
    .filter(text => text.char_list().count(c => unicode.is_letter(c)) > 1)
  expect spelled_out.has("ss") and letters.has('ß')

  state = state_with_contacts(letters.map(c => "{c}") + spelled_out)
  var cases = Map<Char, List<Int>>()
  for i, c in letters { cases.get_or_insert(unicode.fold_char(c), []).push(i) }
  for c in letters {
    expect (c, positions_with(state, "{c}")) == (c, cases[unicode.fold_char(c)])
  }
}
