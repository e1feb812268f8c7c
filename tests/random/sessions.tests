// Edits and saves at random, and compares the session and the database with a plain model.

import unitofwork { Table }

import ./outcomes { Outcome }
import ./runners { play, play_with_key }
import ./schemas { library, market, tangle }

const common_outcomes: List<Outcome> = [
  :saved,
  :filled,
  :emptied,
  :empty_reference,
  :dangling_reference,
  :replaced,
  :no_order,
  :split(:new),
  :split(:changed),
  :split(:deleted),
  :loaded_under_replacement,
  :created_with_gone_key,
  :loaded_with_gone_key,
  :changed_under_edit,
  :relinked_under_delete,
  :key_reused,
  :write_failed,
  :commit_failed,
  :bad_generated_key(:not_reported),
  :bad_generated_key(:not_a_key),
  :bad_generated_key(:in_use),
  :rejected(:not_loaded),
  :rejected(:no_such_record),
  :rejected(:duplicate_key),
  :rejected(:missing_field),
  :rejected(:bad_key),
  :rejected(:repeated_field),
  :rejected(:fixed_key),
  :rejected(:wrong_table),
]

const revert_outcomes: List<Outcome> = [
  :saved,
  :dangling_reference,
  :replaced,
  :reverted(:new),
  :reverted(:changed),
  :reverted(:deleted),
  :reverted(:unchanged),
  :reverted(:not_loaded),
  :not_reverted(:no_such_record),
  :not_reverted(:duplicate_key),
]

fn expect_to_reach(tables: List<Table>, runs: Int, cases: [Outcome], reverts: Bool = false) {
  expect_outcomes(runs, cases, seed => play(tables, seed, reverts))
}

// Each case has to come up often, and not just by luck.
fn expect_outcomes(runs: Int, cases: [Outcome], run: fn(Int) -> List<Outcome>) {
  var outcomes = Map<Outcome, Int>()
  for seed in 0..runs {
    for outcome in run(seed) { outcomes.increment(outcome) }
  }

  rare = cases.map(outcome => (outcome, outcomes.get(outcome) else 0))
  expect rare.filter(((_, count)) => count < 50) == []
}

test "every save leaves the database as the model says, or is refused for a true reason" {
  set_time_limit(120s)
  expect_to_reach(tangle(), 1800, common_outcomes + [:new_loop, :deleted_loop])
}

test "and so with composite and shared keys" {
  set_time_limit(120s)
  expect_to_reach(
    market(),
    1000,
    common_outcomes + [:composite_key, :held_by_key_alone, :key_freed_by_same_save],
  )
}

test "and so with unique sets" {
  set_time_limit(120s)
  expect_to_reach(
    library(),
    1000,
    common_outcomes + [:clash, :handed_over, :parked, :no_order_for_sets],
  )
}

test "and so with reverts" {
  set_time_limit(120s)
  expect_to_reach(each(tangle(), market(), library()), 400, revert_outcomes, reverts: true)
}

test "and so as one key's records come and go, and references to them are set again" {
  set_time_limit(120s)
  cases: List<Outcome> = [
    :saved,
    :replaced,
    :dangling_reference,
    :meant_replacement,
    :left_reference_behind,
    :moved_key_reference,
    :not_set_again(:fixed_key),
    :not_set_again(:duplicate_key),
  ]
  expect_outcomes(1500, cases, seed => play_with_key(seed))
}

test "and so with any other seed" (seed: Int, has_loops: Bool) {
  _ = play(if has_loops { tangle() } else { market() }, seed)
}

test "and with unique sets and any other seed" (seed: Int) { _ = play(library(), seed) }

test "and with reverts and any other seed" (seed: Int) {
  set_time_limit(120s)
  for tables in [tangle(), market(), library()] { _ = play(tables, seed, reverts: true) }
}

test "and with one key and any other seed" (seed: Int) { _ = play_with_key(seed) }
