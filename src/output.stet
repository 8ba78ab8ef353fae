// Writes the lines that the server sends.
import big { Integer }
import ./inquiry { Guess, Inquiry }
import ./method { Method }
import ./notation

const prediction_count = 10

pub fn guess(made: Guess) -> Text {
  claim result == "guess {made.id} {made.method.name} {notation.write(made.formula)}\n"

  "guess {made.id} {describe(made)}\n"
}

pub fn need(index: Int) -> Text { "need {index}\n" }

// Says why a reply wasn't accepted, and asks for the same term again.
pub fn refusal(reason: Str, index: Int) -> Text { "refused {reason}\nneed {index}\n" }

pub fn gave_up(method: Method) -> Text { "gave_up {method.name}\n" }

pub fn tested(id: Int) -> Text { "tested {id}\n" }

pub fn error(reason: Str) -> Text { "error {reason}\n" }

// Takes back a guess that missed the term after `earlier`.
pub fn retraction(refuted: Guess, earlier: [Integer]) -> Text {
  claim match refuted.formula.next(earlier) {
    some(term) =>
      result == "retract {refuted.id} {refuted.formula.first_index + earlier.size} {term}\n"
    none => result == "retract {refuted.id} {refuted.formula.first_index + earlier.size} none\n"
  }

  index = refuted.formula.first_index + earlier.size
  "retract {refuted.id} {index} {write_prediction(refuted.formula.next(earlier))}\n"
}

spec fn answer_line(inquiry: Inquiry, best: Guess, formula: Str) -> [u8] {
  if inquiry.has_passed(best) {
    "answer {best.id} tested {best.method.name} {formula}\n".bytes
  } else {
    "answer {best.id} untested {best.method.name} {formula}\n".bytes
  }
}

spec fn predict_lines(next: Int, predictions: [Integer]) -> [u8] {
  range_list(0, predictions.size).flat_map(at => "predict {next + at} {predictions[at]}\n".bytes)
    + if predictions.size < 10 { "predict {next + predictions.size} none\n".bytes } else { [] }
}

// The end of a call, with the simplest survivor and its predictions if there is one.
pub fn conclusion(inquiry: Inquiry) -> Text {
  claim match inquiry.simplest() {
    some(best) => result
      == answer_line(inquiry, best, notation.write(best.formula))
        + predict_lines(inquiry.first_index + inquiry.terms.size, inquiry.predictions(best, 10))
        + "done\n"
    none => result == "done\n"
  }

  best = inquiry.simplest() else return "done\n"
  status = if inquiry.is_tested(best) { "tested" } else { "untested" }
  answer = "answer {best.id} {status} {describe(best)}\n"

  predictions = inquiry.predictions(best, prediction_count)
  answer + write_predictions(inquiry.next_index(), predictions) + "done\n"
}

fn write_predictions(first_index: Int, predictions: [Integer]) -> Text {
  claim result == predict_lines(first_index, predictions)

  var text = ""
  for ahead, term in predictions {
    invariant text
      == range_list(0, ahead).flat_map(at => "predict {first_index + at} {predictions[at]}\n".bytes)

    text.add("predict {first_index + ahead} {term}\n")
  }

  if predictions.size < prediction_count {
    text.add("predict {first_index + predictions.size} {no_integer}\n")
  }

  text
}

fn describe(made: Guess) -> Text { "{made.method.name} {notation.write(made.formula)}" }

const no_integer = "none"

fn write_prediction(predicted: Integer?) -> Text {
  if predicted is some(term) { "{term}" } else { no_integer }
}
