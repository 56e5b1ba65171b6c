// Sends the server long runs of random requests, and compares it with the plain model in
// model.tests.
import random
import server/scenarios
import ./gym { log_in, with_server }
import ./model { Details, Person, typed_exactly }
import ./model_comparisons { expect_same }
import ./model_requests { Run }
import ./spelling_variants { retyped_detail }

// Several of these visitors share each contact, and some contacts contain others.
fn numbered_visitor(number: Int) -> Person {
  typed_exactly(Details { name: "Vic", contact: "{number % 13}@example.com" })
}

// Draws one of a few people who keep coming back, and whose details are never typed the same way.
fn draw_regular(edit rng: random.Rng) -> Person {
  name: Text = if rng.below(2) == 0 { "Ann Lee" } else { "Zoë" }
  contact: Text = ["", "555 0100", "555 0100", "zoë@example.com"][rng.below(4)]
  typed = Details {
    name: retyped_detail(name, edit rng),
    contact: retyped_detail(contact, edit rng),
  }

  Person { meant: Details { name, contact }, typed }
}

test "the server agrees with a plain model" with scenarios {
  set_time_limit(120s)
  var rng = random.new(each(1, 2, 3, 4)), run = Run {}
  with_server(() => {
    for round in 0..40 {
      meg = log_in("meg")  // A run lasts longer than a session does.
      run.change_policy(meg, edit rng)
      run.add_tour(meg, [2, 2, 30, 30, 80, 170][rng.below(6)], rng.below(6))
      for _ in 0..8 {
        tour = max(run.model.tours.size - 1 - rng.below(3) * rng.below(3), 0)
        run.book(meg, tour, numbered_visitor(run.model.visits.size))
      }

      for _ in 0..12 { run.change_visit(meg, edit rng) }
      newest = run.model.tours.size - 1
      for at in 0..run.model.visits.size {
        if run.model.visits[at].tour == newest and rng.below(3) == 0 {
          run.reconfirm(meg, at, true)
        }
      }

      for _ in 0..min(run.model.visits.size, 3) {
        at = max(run.model.visits.size - 1 - rng.below(10), 0)
        run.move(meg, at, max(newest - rng.below(4), 0))
      }

      // This mostly takes guides away, since a tour within the limit seldom overflows.
      run.set_guides(meg, max(newest - rng.below(4), 0), rng.below(3))
      for _ in 0..2 {
        run.record_tour(meg, max(newest - rng.below(6), 0), edit rng)
      }

      if round % 5 == 4 { run.remove(meg, "{round / 5}@example.com") }
      expect_same(run.model, meg, edit rng)

      // Sometimes the clock runs days ahead, and the policy changes before and after it's put
      // right.
      if rng.below(4) == 0 {
        for jump in [100h, -90h] {
          run.pass_time(jump)
          run.change_policy(meg, edit rng)
        }
      }

      run.pass_time(20h)
    }

    // A report of zeros would agree with a wrong sum.
    report = log_in("meg").get("/report")
    expect report.int_at("tours_over_limit") > 0 and report.int_at("idle_guides") > 0
    expect report.int_at("unattended_visitors") > report.int_at("actual_overflows")
  })

  // Otherwise the run would show very little.
  expect run.coverage.overbooked > 0 and run.coverage.reopened > 0 and run.coverage.moved > 0
  expect run.coverage.deleted > 0 and run.coverage.erased > 0
}

test "a plan agrees with the model, and works" with scenarios {
  set_time_limit(120s)
  var rng = random.new(each(1, 2, 3)), run = Run {}
  with_server(() => {
    for _ in 0..30 {
      meg = log_in("meg")
      run.change_policy(meg, edit rng)
      for hours_ahead in [2 + rng.below(20), [10, 30, 80, 180][rng.below(4)]] {
        run.add_tour(meg, hours_ahead, 1 + rng.below(4))
      }

      // The sooner of those two often has slots to offer, and the later one seldom does.
      newest = run.model.tours.size - 1
      tour = if rng.below(4) == 0 { newest } else { newest - 1 }
      for _ in 0..6 { run.book(meg, tour, draw_regular(edit rng)) }
      for _ in 0..4 {
        run.book(meg, max(newest - rng.below(6), 0), draw_regular(edit rng))
      }

      for at in 0..run.model.visits.size {
        if run.model.is_upcoming(run.model.visits[at].tour) and rng.below(4) == 0 {
          run.reconfirm(meg, at, true)
        }
      }

      run.set_guides(meg, tour, rng.below(3))
      kept = run.model.visits_to(tour).filter(_ => rng.below(5) == 0).map(visit => copy visit.path)
      run.relieve(meg, tour, kept)
      for _ in 0..2 {
        run.record_tour(meg, max(newest - rng.below(8), 0), edit rng)
      }

      run.pass_time(11h)
    }

    expect_same(run.model, log_in("meg"), edit rng)
    run.remove(log_in("meg"), "555 0100")
  })

  // Otherwise the run would show very little.
  expect run.coverage.moved > 5
    and run.coverage.unplaced > 0
    and run.coverage.passed_over > 0
    and run.coverage.erased > 0
}
