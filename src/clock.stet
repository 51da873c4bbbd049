// Notices when so many fixes in a row are out of order that part of the track may be missing.
import ./jumps { Lookahead, Verdict }

pub type Watch {
  pub readonly lookahead: Lookahead,
  pub readonly went_back_at: Int? = none,  // The line that began the first such run.
  run_size: Int = 0,                       // How many of the latest fixes were out of order.
  run_line: Int = 0,                       // The line of the first of those.
  pub readonly verdicts: ProofOnly<List<Verdict>> = proof_only([]),
}
  // It names the first line of the first long run, if there has been one.
  claim match @went_back_at {
    none => every start in 0..@verdicts.size { not is_long_run(@verdicts, start, @lookahead) }
    some(line) => any start in 0..@verdicts.size {
      is_long_run(@verdicts, start, @lookahead)
        and line == @verdicts[start].fix().line
        and every earlier in 0..start { not is_long_run(@verdicts, earlier, @lookahead) }
    }
  }

  claim 0 <= @run_size <= @verdicts.size and (@run_size <= @lookahead or @went_back_at is not none)
  claim every i in @verdicts.size - @run_size..@verdicts.size { is_late(@verdicts[i]) }
  claim if @run_size < @verdicts.size { not is_late(@verdicts[@verdicts.size - @run_size - 1]) }
  claim if @run_size > 0 {
    @run_line == @verdicts[@verdicts.size - @run_size].fix().line
  }

spec fn is_late(verdict: Verdict) -> Bool { verdict is :rejected(_, :out_of_order) }

// Whether more than `lookahead` fixes in a row were out of order, from `start` on.
spec fn is_long_run(verdicts: [Verdict], start: Int, lookahead: Lookahead) -> Bool {
  0 <= start < verdicts.size - lookahead
    and every i in start..start + lookahead + 1 { is_late(verdicts[i]) }
}

pub fn Watch.new(lookahead: Lookahead) -> Watch { Watch { lookahead } }

pub fn Watch.note(edit self, verdict: Verdict) {
  claim @verdicts == old @verdicts + [verdict]

  if verdict is :rejected(fix, :out_of_order) {
    if @run_size == 0 { @run_line = fix.line }
    @run_size += 1
    if @run_size > @lookahead and @went_back_at is none { @went_back_at = @run_line }
  } else {
    @run_size = 0
  }

  @verdicts = proof_only(@verdicts + [verdict])
}
