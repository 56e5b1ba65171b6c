import random
import server/scenarios { Reply, TestClient, anonymous, move_clock }
import ./gym { add_slot, add_visitor, hire, id_of, log_in, put_attendance, texts_at, with_server }
import ./spelling_variants { retyped }

with scenarios

fn search_for(client: TestClient, text: Str, more: Str = "") -> Reply {
  client.get("/bookings?search={text.percent_encode()}&{more}")
}

fn names(reply: Reply) -> List<Text> { texts_at(reply, "bookings", "name") }

test "staff find upcoming bookings by name or contact, in order of start and then as booked" {
  with_server(() => {
    meg = log_in("meg")
    sam = hire(meg, "sam")
    _ = add_visitor(sam, add_slot(meg, 1h, 1), "Ann")
    move_clock(1h)
    (b, a) = (add_slot(meg, 3h, 3), add_slot(meg, 2h, 1))
    _ = add_visitor(sam, b, "Joanna")
    _ = add_visitor(sam, b, "Émile")
    _ = add_visitor(sam, b, "Bo", "ann@example.com")
    _ = add_visitor(sam, a, "Ann Lee")

    found = search_for(sam, "ANN")
    expect names(found) == ["Ann Lee", "Joanna", "Bo"] and found.json_at("next") == "null"
    slots = [a, b, b]
    expect texts_at(found, "bookings", "slot") == slots.map(id_of)
    expect texts_at(found, "bookings", "starts") == slots.map(it => sam.get(it).text_at("starts"))

    listed = sam.get("{a}/bookings").json_at("bookings.0").trim_suffix("}")
    expect found.json_at("bookings.0")
      == "{listed},\"slot\":\"{id_of(a)}\",\"starts\":{sam.get(a).json_at("starts")}}"

    first_page = search_for(sam, "ANN", "limit=2")
    last_page = search_for(sam, "ANN", "limit=2&cursor={first_page.text_at("next")}")
    expect names(first_page) == ["Ann Lee", "Joanna"] and names(last_page) == ["Bo"]
    expect last_page.json_at("next") == "null"
    expect search_for(sam, "ANN", "limit=3").json_at("next") == "null"

    expect names(search_for(sam, "émile")) == ["Émile"]
    expect search_for(sam, "zed").body == `{"bookings":[],"next":null}`
    expect search_for(anonymous(), "ANN").status() == 401
  })
}

test "a search needs some text, and a limit from 1 to 200" {
  with_server(() => {
    meg = log_in("meg")
    expect meg.get("/bookings").status() == 400
    for blank in ["", " ", "\t\u{a0}"] { expect search_for(meg, blank).status() == 400 }
    for (limit, status) in [(0, 400), (1, 200), (200, 200), (201, 400)] {
      expect search_for(meg, "a", "limit={limit}").status() == status
    }
  })
}

test "a search ignores case and how an accent was typed, but not accents or spaces" {
  with_server(() => {
    meg = log_in("meg")
    slot = add_slot(meg, 1h, 6)
    for name in ["Émile", "E\u{301}milie", "Strauß", "ΟΔΥΣΣΕΑΣ", "Joanna"] {
      _ = add_visitor(meg, slot, name)
    }

    _ = add_visitor(meg, slot, "Ann Lee", "ZOË@example.com")
    for text in ["émil", "e\u{301}MIL"] {
      expect names(search_for(meg, text)) == ["Émile", "E\u{301}milie"]
    }

    expect names(search_for(meg, "STRAUSS")) == ["Strauß"]
    expect names(search_for(meg, "οδυς")) == ["ΟΔΥΣΣΕΑΣ"]
    for text in ["ann ", "zoë"] { expect names(search_for(meg, text)) == ["Ann Lee"] }
    for text in ["emil", "zoe", "LeeZO"] { expect names(search_for(meg, text)) == [] }
  })
}

test "a search finds names with any apostrophe, a Turkish i or a no-break space, as they were typed" {
  with_server(() => {
    meg = log_in("meg")
    slot = add_slot(meg, 2h, 6)
    for name in ["O’Brien", "D'Arcy", "Yılmaz", "İbrahim", "Strauß", "Ann\u{a0}Lee"] {
      _ = add_visitor(meg, slot, name)
    }

    for (text, name) in [
      ("o'brien", "O’Brien"),
      ("D’ARCY", "D'Arcy"),
      ("YILMAZ", "Yılmaz"),
      ("yilmaz", "Yılmaz"),
      ("ibrahim", "İbrahim"),
      ("İBRAHİM", "İbrahim"),
      ("STRAUSS", "Strauß"),
      ("ann lee", "Ann\u{a0}Lee"),
    ] {
      expect names(search_for(meg, text)) == [name]
    }

    for text in ["obrien", "Lee "] { expect names(search_for(meg, text)) == [] }
  })
}

test "a search that's blank without its invisible marks is refused" {
  with_server(() => {
    meg = log_in("meg")
    for text in ["\u{200b}", "\u{202a}\u{202c}", " \u{ad} \u{3164}"] {
      expect search_for(meg, text).status() == 400
    }
  })
}

test "the next page skips nobody, even if the last one's booking and slot have gone" {
  with_server(() => {
    meg = log_in("meg")
    (c, b, a) = (add_slot(meg, 3h, 1), add_slot(meg, 2h, 2), add_slot(meg, 1h, 1))
    booked = [(c, "Vic 4"), (b, "Vic 2"), (b, "Vic 3"), (a, "Vic 1")].map(
      ((slot, name)) => add_visitor(meg, slot, name)
    )

    first = search_for(meg, "vic", "limit=1")
    expect meg.delete(booked[3]).status() == 204 and meg.delete(a).status() == 204
    second = search_for(meg, "vic", "limit=1&cursor={first.text_at("next")}")
    expect meg.delete(booked[1]).status() == 204
    rest = search_for(meg, "vic", "cursor={second.text_at("next")}")
    expect names(first) + names(second) + names(rest) == ["Vic 1", "Vic 2", "Vic 3", "Vic 4"]

    move_clock(2h)
    expect names(search_for(meg, "vic", "cursor={second.text_at("next")}")) == ["Vic 4"]
  })
}

test "a page has 50 bookings, and a cursor that no search gave gets the first" {
  with_server(() => {
    meg = log_in("meg")
    (slot, _) = (add_slot(meg, 1h, 51), add_slot(meg, 2h, 1))
    for i in 0..51 { _ = add_visitor(meg, slot, "Vic {i}") }
    first = search_for(meg, "vic")
    expect names(first) == List.filled_by(50, i => "Vic {i}")

    next = first.text_at("next")
    of_slots = meg.get("/slots?limit=1").text_at("next")
    for cursor in ["junk", "9999999999999999_x", "{next}0", "999{next}", of_slots] {
      expect search_for(meg, "vic", "cursor={cursor}").body == first.body
    }
  })
}

test "if the clock is set back, a search still leaves out a tour that has attendance" {
  with_server(() => {
    meg = log_in("meg")
    ann = add_visitor(meg, add_slot(meg, 1h, 1), "Ann")
    _ = add_visitor(meg, add_slot(meg, 2h, 1), "Anna")
    move_clock(2h)
    expect put_attendance(meg, ann, true).status() == 200
    move_clock(-2h)
    expect names(search_for(meg, "ann")) == ["Anna"]
  })
}

// Each row has the ways to type what a search takes for one character. No two rows are the same.
const alphabet: List<List<Text>> = [
  [" "],
  ["'", "‘", "’", "ʼ"],
  ["`"],
  ["i", "I", "ı", "İ"],
  ["í", "Í", "ı\u{301}", "İ\u{301}"],
  ["ị", "Ị", "İ\u{323}"],
  ["z", "Z"],
  ["ż", "Ż"],
]

// Draws some rows of the alphabet. A run of spaces would count as one, so there's none.
fn draw_rows(most: Int, edit rng: random.Rng) -> List<Int> {
  var rows = List.filled_by(rng.between(1, most), _ => rng.below(alphabet.size))
  rows.dedup()
  if rows == [0] { draw_rows(most, edit rng) } else { rows }
}

fn type_rows(rows: [Int], edit rng: random.Rng) -> Text {
  retyped(rows.map(row => copy alphabet[row][rng.below(alphabet[row].size)]).join(""), edit rng)
}

test "however a name, a contact and a search are typed, it finds just those that contain it" {
  var rng = random.new(each(1, 2, 3))
  with_server(() => {
    meg = log_in("meg")
    slot = add_slot(meg, 1h, 30)
    meant = List.filled_by(30, _ => [draw_rows(6, edit rng), draw_rows(6, edit rng)])
    typed = meant.map(details => details.map(rows => type_rows(rows, edit rng)))
    ids = typed.map(details => id_of(add_visitor(meg, slot, details[0], details[1])))
    for _ in 0..100 {
      wanted = draw_rows(3, edit rng)
      var expected = List<Text>()
      for i, details in meant {
        if details.any(rows => has_run(rows, wanted)) { expected.push(ids[i]) }
      }

      expect texts_at(search_for(meg, type_rows(wanted, edit rng)), "bookings", "id") == expected
    }
  })
}

fn has_run(rows: [Int], run: [Int]) -> Bool {
  rows.size >= run.size and (rows[..run.size] == run or has_run(rows[1..], run))
}
