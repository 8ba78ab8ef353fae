// The lines that tell a notebook about its guesses.
import big { Integer }
import ./inquiry { Guess, Inquiry }
import ./method { Method }
import ./notation
import ./refit

const prediction_count = 10

pub fn guess(made: Guess) -> Text {
  claim result == "guess {made.id} {made.method.name} {notation.write(made.formula)}\n"

  "guess {made.id} {describe(made)}\n"
}

pub fn need(index: Int) -> Text { "need {index}\n" }

// Says why a reply wasn't accepted, and asks for the same term again.
pub fn refusal(reason: Str, index: Int) -> Text { "refused {reason}\nneed {index}\n" }

pub fn gave_up(method: Method) -> Text { "gave_up {method.name}\n" }

// A line for each standing guess that doesn't predict the term.
spec fn retract_lines(before: Inquiry, term: Integer) -> [u8] {
  before.standing
    .filter(each => not each.formula.gives(before.terms, term.value()))
    .flat_map(each => retraction(each, before.terms).bytes)
}

// A line for each survivor that has now passed its tests, and hadn't before.
spec fn tested_lines(before: Inquiry, after: Inquiry) -> [u8] {
  after.standing
    .filter(each => after.has_passed(each) and not before.has_passed(each))
    .flat_map(each => "tested {each.id}\n".bytes)
}

// Adds a fresh term to the inquiry, and says which guesses it refuted and which are now tested.
pub fn record_term(edit inquiry: Inquiry, take term: Integer) -> Text {
  claim inquiry.terms == old inquiry.terms + [term]
  claim inquiry.standing
    == (old inquiry).standing.filter(each => each.formula.gives(old inquiry.terms, term.value()))
  claim result == retract_lines(old inquiry, term) + tested_lines(old inquiry, inquiry)

  already_tested = inquiry.standing.filter(each => inquiry.is_tested(each)).map(each => each.id)

  var text = ""
  for refuted in inquiry.add_term(term) {
    text.add(retraction(refuted, inquiry.terms[..inquiry.terms.size - 1]))
  }

  // Proving the two halves apart keeps the search short.
  prove text == retract_lines(old inquiry, old term)

  // Ids are distinct, so they tell which survivors had passed already.
  prove every each in inquiry.standing {
    already_tested.has(each.id) == (old inquiry).has_passed(each)
  }

  for survivor in inquiry.standing {
    if inquiry.is_tested(survivor) and not already_tested.has(survivor.id) {
      text.add("tested {survivor.id}\n")
    }
  }

  text
}

// Counts the terms from `fitted_count` on as tests of one guess, and says so if that's all it
// needs.
pub fn record_reuse(edit inquiry: Inquiry, at: Size, fitted_count: Size) -> Text {
  require at < inquiry.standing.size, fitted_count < inquiry.standing[at].fitted_count
  proved require refit.guesses(
    inquiry.standing[at].method,
    inquiry.standing[at].formula,
    inquiry.terms[..fitted_count],
  )
  claim result
    == if inquiry.has_passed(inquiry.standing[at]) {
      "tested {inquiry.standing[at].id}\n"
    } else {
      ""
    }

  inquiry.backdate(at, fitted_count)
  backdated = inquiry.standing[at]
  if inquiry.is_tested(backdated) { "tested {backdated.id}\n" } else { "" }
}

// Takes back a guess that missed the term after `earlier`.
fn retraction(refuted: Guess, earlier: [Integer]) -> Text {
  claim match refuted.formula.next(earlier) {
    some(term) =>
      result == "retract {refuted.id} {refuted.formula.first_index + earlier.size} {term}\n"
    none => result == "retract {refuted.id} {refuted.formula.first_index + earlier.size} none\n"
  }

  index = refuted.formula.first_index + earlier.size
  "retract {refuted.id} {index} {write_prediction(refuted.formula.next(earlier))}\n"
}

spec fn answer_line(inquiry: Inquiry, best: Guess, formula: Str) -> [u8] {
  if inquiry.has_passed(best) {
    "answer {best.id} tested {best.method.name} {formula}\n".bytes
  } else {
    "answer {best.id} untested {best.method.name} {formula}\n".bytes
  }
}

spec fn predict_lines(next: Int, predictions: [Integer]) -> [u8] {
  range_list(0, predictions.size).flat_map(at => "predict {next + at} {predictions[at]}\n".bytes)
    + if predictions.size < 10 { "predict {next + predictions.size} none\n".bytes } else { [] }
}

// The end of a call, with the simplest survivor and its predictions if there is one.
pub fn conclusion(inquiry: Inquiry) -> Text {
  claim match inquiry.simplest() {
    some(best) => result
      == answer_line(inquiry, best, notation.write(best.formula))
        + predict_lines(inquiry.first_index + inquiry.terms.size, inquiry.predictions(best, 10))
        + "done\n"
    none => result == "done\n"
  }

  best = inquiry.simplest() else return "done\n"
  status = if inquiry.is_tested(best) { "tested" } else { "untested" }
  answer = "answer {best.id} {status} {describe(best)}\n"

  predictions = inquiry.predictions(best, prediction_count)
  answer + write_predictions(inquiry.next_index(), predictions) + "done\n"
}

fn write_predictions(first_index: Int, predictions: [Integer]) -> Text {
  claim result == predict_lines(first_index, predictions)

  var text = ""
  for ahead, term in predictions {
    invariant text
      == range_list(0, ahead).flat_map(at => "predict {first_index + at} {predictions[at]}\n".bytes)

    text.add("predict {first_index + ahead} {term}\n")
  }

  if predictions.size < prediction_count {
    text.add("predict {first_index + predictions.size} {no_integer}\n")
  }

  text
}

fn describe(made: Guess) -> Text { "{made.method.name} {notation.write(made.formula)}" }

const no_integer = "none"

fn write_prediction(predicted: Integer?) -> Text {
  if predicted is some(term) { "{term}" } else { no_integer }
}
