import ./samples { SmallMatrix }

test "the size that a refusal names is the first that's accepted" (small: SmallMatrix) {
  plan = Plan { exact: small.exact(), treatment: :kept }
  _ = load(plan, 1, none, 8) catch refusal {
    expect load(plan, refusal.needed_bits, none, 8) succeeds
    expect load(plan, refusal.needed_bits - 1, none, 8) fails Refusal { cause: :no_shift_fits, .. }
    return
  }
}
