// Records a fresh or reused term in the inquiry, and returns the lines for what that has shown.
import big { Integer }
import ./inquiry { Inquiry }
import ./output
import ./refit

// A line for each standing guess that doesn't predict the term.
spec fn retract_lines(before: Inquiry, term: Integer) -> [u8] {
  before.standing
    .filter(each => not each.formula.gives(before.terms, term.value()))
    .flat_map(each => output.retraction(each, before.terms).bytes)
}

// A line for each survivor that has now passed its tests, and hadn't before.
spec fn tested_lines(before: Inquiry, after: Inquiry) -> [u8] {
  after.standing
    .filter(each => after.has_passed(each) and not before.has_passed(each))
    .flat_map(each => "tested {each.id}\n".bytes)
}

// Adds a fresh term to the inquiry, and says which guesses it refuted and which are now tested.
pub fn record_term(edit inquiry: Inquiry, take term: Integer) -> Text {
  claim inquiry.terms == old inquiry.terms + [term]
  claim inquiry.standing
    == (old inquiry).standing.filter(each => each.formula.gives(old inquiry.terms, term.value()))
  claim result == retract_lines(old inquiry, term) + tested_lines(old inquiry, inquiry)

  already_tested = inquiry.standing.filter(each => inquiry.is_tested(each)).map(each => each.id)

  var text = ""
  for refuted in inquiry.add_term(term) {
    text.add(output.retraction(refuted, inquiry.terms[..inquiry.terms.size - 1]))
  }

  // Proving the two halves apart keeps the search short.
  prove text == retract_lines(old inquiry, old term)

  // Ids are distinct, so they tell which survivors had passed already.
  prove every each in inquiry.standing {
    already_tested.has(each.id) == (old inquiry).has_passed(each)
  }

  for survivor in inquiry.standing {
    if inquiry.is_tested(survivor) and not already_tested.has(survivor.id) {
      text.add(output.tested(survivor.id))
    }
  }

  text
}

// Counts the terms from `fitted_count` on as tests of one guess, and says so if that's all it
// needs.
pub fn record_reuse(edit inquiry: Inquiry, at: Size, fitted_count: Size) -> Text {
  require at < inquiry.standing.size, fitted_count < inquiry.standing[at].fitted_count
  proved require refit.guesses(
    inquiry.standing[at].method,
    inquiry.standing[at].formula,
    inquiry.terms[..fitted_count],
  )
  claim result
    == if inquiry.has_passed(inquiry.standing[at]) {
      "tested {inquiry.standing[at].id}\n"
    } else {
      ""
    }

  inquiry.backdate(at, fitted_count)
  backdated = inquiry.standing[at]
  if inquiry.is_tested(backdated) { output.tested(backdated.id) } else { "" }
}
