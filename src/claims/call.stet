// What the claims in call.stet mean. Each asks about the functions that a call has run so far.
part of call

spec fn is_as_opened(first_index: Size, required_tests: Size, terms: [Integer]) -> Bool {
  last request.parse_opening returned opening
    and opening.first_index == first_index
    and opening.required_tests == required_tests
    and opening.terms == terms
}

// Whether this is the term that was read last, and it hasn't been recorded yet.
spec fn has_just_arrived(term: Integer) -> Bool {
  last request.parse_reply returned :term(term)
    and after evidence.record_term returned _ { request.parse_reply called }
}

// Terms are only reused before the first is asked for, and no more than the notebook allowed.
spec fn may_reuse_from(fitted_count: Size) -> Bool {
  output.need never called
    and last request.parse_opening returned opening
    and opening.terms.size - fitted_count <= opening.reuse_limit
}

// Whether each term that has arrived was recorded, and its retractions and tests were sent.
spec fn has_caught_up() -> Bool {
  after request.parse_reply returned :term(term) { evidence.record_term(term: term) called }
    and after evidence.record_term returned lines { Connection.send(bytes: lines) called }
}

// The notebook is only set to work on the next term, and never on one that's expected to be too
// long. With no guess, it has to have allowed one more, counting each that was asked for before.
spec fn may_ask_for(index: Int) -> Bool {
  last request.parse_opening returned opening
    and last Inquiry.next_index(asking) returned index
    and expects_allowed_term(asking)
    and (not asking.standing.is_empty() or asking.explored_count < opening.explore_limit)
    and after output.need returned _ { evidence.record_term called }
}

// Whether the next term has at most 1,000 digits, supposing that the simplest guess is right.
spec fn expects_allowed_term(inquiry: Inquiry) -> Bool {
  best = inquiry.simplest() else return true
  every term: Integer {
    if best.formula.gives(inquiry.terms, term.value()) { decimal(term.value().abs()).size <= 1000 }
  }
}

// Whether each slip so far was refused, for its own reason.
spec fn has_refused_slips() -> Bool {
  after request.parse_reply returned :slip(why) { output.refusal(reason: why) called }
    and after output.refusal returned lines { Connection.send(bytes: lines) called }
}

spec fn is_output(bytes: [u8]) -> Bool {
  bytes.is_empty()
    or (last output.guess returned line and line == bytes)
    or (last output.gave_up returned line and line == bytes)
    or (last output.need returned line and line == bytes)
    or (last output.refusal returned lines and lines == bytes)
    or (last evidence.record_term returned lines and lines == bytes)
    or (last evidence.record_reuse returned line and line == bytes)
    or (last output.conclusion returned lines and lines == bytes)
}

spec fn has_concluded() -> Bool {
  any output.conclusion returned lines { Connection.send(bytes: lines) called }
}

// Whether the listener has been told that the lines so far are whole.
spec fn is_between_lines() -> Bool {
  after Connection.send returned _ { Connection.mark_idle called }
}

// Once a term has been asked for, the wait for a line has no time limit.
spec fn is_patient(reading: Connection) -> Bool {
  if output.need called { reading.idle_timeout == forever }
}
