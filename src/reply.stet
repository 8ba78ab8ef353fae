// The lines that tell a notebook about its guesses.
import big { Integer }
import ./inquiry { Guess, Inquiry }
import ./method { Method }
import ./notation

const prediction_count = 10

pub fn guess(made: Guess) -> Text { "guess {made.id} {describe(made)}\n" }

pub fn gave_up(method: Method) -> Text { "gave_up {method.name}\n" }

// Adds a fresh term to the inquiry, and says which guesses it refuted and which are now tested.
pub fn record_term(edit inquiry: Inquiry, take term: Integer) -> Text {
  index = inquiry.next_index()
  already_tested = inquiry.standing.filter(each => inquiry.is_tested(each)).map(each => each.id)

  var text = ""
  for refuted in inquiry.add_term(term) {
    predicted = refuted.formula.next(inquiry.terms[..inquiry.terms.size - 1])
    text.add("retract {refuted.id} {index} {write_prediction(predicted)}\n")
  }

  for survivor in inquiry.standing {
    if inquiry.is_tested(survivor) and not already_tested.has(survivor.id) {
      text.add("tested {survivor.id}\n")
    }
  }

  text
}

// The end of a call, with the simplest survivor and its predictions if there is one.
pub fn conclusion(inquiry: Inquiry) -> Text {
  best = inquiry.simplest() else return "done\n"
  status = if inquiry.is_tested(best) { "tested" } else { "untested" }
  var text = "answer {best.id} {status} {describe(best)}\n"

  predictions = inquiry.predictions(best, prediction_count)
  for ahead, term in predictions { text.add("predict {inquiry.next_index() + ahead} {term}\n") }
  if predictions.size < prediction_count {
    text.add("predict {inquiry.next_index() + predictions.size} {no_integer}\n")
  }

  text + "done\n"
}

fn describe(made: Guess) -> Text { "{made.method.name} {notation.write(made.formula)}" }

const no_integer = "none"

fn write_prediction(predicted: Integer?) -> Text {
  if predicted is some(term) { "{term}" } else { no_integer }
}
