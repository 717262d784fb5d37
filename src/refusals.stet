import error

// Fails if there's any reason to, with a line for each, so that they can all be dealt with at once.
pub fn refuse_for(reasons: [LogLine]) {
  claim succeeds == reasons.is_empty()

  final = reasons.last() else return
  for reason in reasons[..reasons.size - 1] { Log.line("spread: {reason}") }
  fail error.other(final)
}
