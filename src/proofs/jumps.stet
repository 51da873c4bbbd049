// The terms and lemmas that only the proofs in jumps.stet need.
part of jumps

// Whether `run` is a series of believable steps, which starts the fixes or follows an impossible
// one.
spec fn is_run_of(fixes: [Fix], run: [Fix], max_speed: Speed) -> Bool {
  any start in 0..fixes.size - run.size + 1 {
    run == fixes[start..start + run.size]
      and (every i in 1..run.size { could_drive(run[i - 1], run[i], max_speed) })
      and (start == 0
        or (start < fixes.size and not could_drive(fixes[start - 1], fixes[start], max_speed)))
  }
}

// With one fix to leave out, the first can stay, unless it would cost the next two.
proof fn lags_or_is_spared(last: Fix?, ahead: [Fix], max_speed: Speed) {
  require ahead.size > 0
  claim if is_smooth_but_for_one(last, ahead, max_speed) {
    is_smooth_but_for_one(ahead[0], ahead[1..], max_speed)
      or (ahead.size > 2
        and is_smooth(last, ahead[1..], max_speed)
        and not could_drive(ahead[0], ahead[1], max_speed)
        and not could_drive(ahead[0], ahead[2], max_speed))
  }

  prove every bad in 1..ahead.size + 1 {
    if is_smooth_without(last, ahead, bad, max_speed) {
      is_smooth_without(ahead[0], ahead[1..], bad - 1, max_speed)
    }
  }

  prove if is_smooth_without(last, ahead, 0, max_speed) {
    is_smooth_without(ahead[0], ahead[1..], 0, max_speed)
      or is_smooth_without(ahead[0], ahead[1..], ahead.size - 1, max_speed)
      or (ahead.size > 2
        and not could_drive(ahead[0], ahead[1], max_speed)
        and not could_drive(ahead[0], ahead[2], max_speed))
  }
}
