// What a choice should do, for the claims in choice.stet, and why its search misses nothing.
part of choice

// The turnouts of the guests whose positions aren't in `leaving`, in their own order.
pub spec fn staying(guests: [Guest], leaving: [Int]) -> [Chance] {
  last = guests.last() else return []
  others = staying(guests[..guests.size - 1], leaving)
  if leaving.has(guests.size - 1) { others } else { others + [last.turnout] }
}

pub spec fn will_do(guests: [Guest], leaving: [Int], guides: Size, limit: Chance) -> Bool {
  risk.rounded(staying(guests, leaving), guides + 1) <= limit.units
}

// Whether `a` ranks above `b`.
spec fn is_ahead(guests: [Guest], a: Int, b: Int) -> Bool {
  0 <= a < guests.size
    and 0 <= b < guests.size
    and (guests[a].turnout > guests[b].turnout
      or (guests[a].turnout == guests[b].turnout and a > b))
}

// The choice that takes `u` from one ranking and `r` from the other.
spec fn tops(unconfirmed: [Int], reconfirmed: [Int], u: Int, r: Int) -> [Int] {
  require 0 <= u <= unconfirmed.size and 0 <= r <= reconfirmed.size

  unconfirmed[..u] + reconfirmed[..r]
}

proof fn more_leaving_never_raises_it(guests: [Guest], fewer: [Int], more: [Int], count: Int) {
  require every at in fewer { more.has(at) }
  claim risk.rounded(staying(guests, more), count) <= risk.rounded(staying(guests, fewer), count)

  if guests.size > 0 and count > 0 {
    others = guests[..guests.size - 1]
    comes = guests[guests.size - 1].turnout
    more_leaving_never_raises_it(others, fewer, more, count)
    more_leaving_never_raises_it(others, fewer, more, count - 1)
    risk.another_visitor_never_lowers_it(staying(others, fewer), comes, count)
    risk.another_visitor_keeps_order(staying(others, more), staying(others, fewer), comes, count)
  }
}

// Whether `chosen` is from the tops of the rankings, and no other such choice that will do is
// shorter, or as short with fewer who have reconfirmed.
spec fn is_best(
  guests: [Guest],
  unconfirmed: [Int],
  reconfirmed: [Int],
  guides: Size,
  limit: Chance,
  chosen: [Int],
) -> Bool {
  any taken in 0..reconfirmed.size + 1 {
    0 <= chosen.size - taken <= unconfirmed.size
      and identical(chosen, tops(unconfirmed, reconfirmed, chosen.size - taken, taken))
      and every r in 0..reconfirmed.size + 1 {
        every u in 0..unconfirmed.size + 1 {
          if will_do(guests, tops(unconfirmed, reconfirmed, u, r), guides, limit) {
            chosen.size < u + r or (chosen.size == u + r and taken <= r)
          }
        }
      }
  }
}

// If a choice won't do, nor will one that takes fewer who haven't reconfirmed.
proof fn fewer_will_not_do(
  guests: [Guest],
  unconfirmed: [Int],
  reconfirmed: [Int],
  guides: Size,
  limit: Chance,
  most: Int,
  r: Int,
) {
  require most <= unconfirmed.size and 0 <= r <= reconfirmed.size
  require most < 0 or not will_do(guests, tops(unconfirmed, reconfirmed, most, r), guides, limit)
  claim every u in 0..most + 1 {
    not will_do(guests, tops(unconfirmed, reconfirmed, u, r), guides, limit)
  } by {
    more_leaving_never_raises_it(
      guests,
      tops(unconfirmed, reconfirmed, u, r),
      tops(unconfirmed, reconfirmed, most, r),
      guides + 1,
    )
  }
}
