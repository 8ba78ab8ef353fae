// Reads the lines that a notebook sends.
import big { Integer }

const max_opening_terms = 100
const max_digits = 1000
const max_first_index = 1_000_000
const max_tests = 20
const max_explore = 50
const max_reuse = 50

// This leaves room for each term's sign and separator, and for the options.
pub const max_line_size = max_opening_terms * (max_digits + 4) + 256

const spaces = ascii_set(" \t")
const digits = ascii_set("0123456789")

pub data Opening {
  first_index: Size = 0,
  required_tests: Size = 1,
  // How many terms may be asked for while no guess stands, in the whole call.
  explore_limit: Size = 0,
  // How many of the last terms may count as tests.
  reuse_limit: Size = 0,
  terms: List<Integer> = [],
}

// What a notebook says when it has been asked for a term. A slip is a mistake that it can correct,
// and a fatal one ends the call. Each holds its reason.
pub type Reply = term(Integer) | stop | blank | slip(Text) | fatal(Text)

// A line that ends the call with an error.
pub data BadLine { reason: Text }

// A reason is sent to the notebook. It never quotes the line, which could hold anything.
const not_utf8 = "the line isn't UTF-8"
const not_a_term = "a term is an integer of at most {max_digits} digits"

// Reads a line such as "sequence from=1 tests=2 1, 4, 9, 16".
pub fn parse_opening(line: [u8]) -> Opening {
  words = split_words(line.utf8() else fail BadLine { reason: not_utf8 })
  if words.first()?.text != "sequence" {
    fail BadLine { reason: "expected: sequence TERM TERM ..." }
  }

  var opening = Opening {}, runs_with_terms = Set<Int>()
  for word in words[1..] {
    match word.text.cut('=') {
      (_, none) => {
        opening.terms.push(parse_term(word.text) catch _ { fail BadLine { reason: not_a_term } })
        runs_with_terms.add(word.run)
      }
      ("from", some(value)) => opening.first_index = parse_option("from", value, 0, max_first_index)
      ("tests", some(value)) => opening.required_tests = parse_option("tests", value, 1, max_tests)
      ("explore", some(value)) =>
        opening.explore_limit = parse_option("explore", value, 0, max_explore)
      ("reuse", some(value)) => opening.reuse_limit = parse_option("reuse", value, 0, max_reuse)
      else => fail BadLine { reason: "unknown option" }
    }
  }

  if may_have_grouped_digits(line, are_terms_spaced: runs_with_terms.size > 1) {
    fail BadLine { reason: "write numbers without thousands separators" }
  }

  if not (1 <= opening.terms.size <= max_opening_terms) {
    fail BadLine { reason: "a sequence opens with 1 to {max_opening_terms} terms" }
  }

  opening
}

// A comma can also separate terms, as in "100,200,300". So a doubtful one is only taken for a
// thousands separator if the terms are spaced too, or if it would give a term a leading zero.
fn may_have_grouped_digits(line: [u8], are_terms_spaced: Bool) -> Bool {
  for at in 0..line.size {
    if is_doubtful_comma(line, at) and (are_terms_spaced or line[at + 1] == '0') { return true }
  }

  false
}

// Whether there's a comma here, with a digit before it and exactly three after it.
fn is_doubtful_comma(line: [u8], at: Size) -> Bool {
  line[at] == ',' and at > 0 and line[at - 1].is_digit() and line.skip(at + 1, digits) == at + 4
}

// A term has to name its index, so that a repeated or skipped one can't refute a good guess.
pub fn parse_reply(line: [u8], asked_index: Int) -> Reply {
  claim (result is :blank) == is_blank(line)

  text = line.utf8() else return :slip(not_utf8)
  if text.is_blank() { return :blank }
  match split_words(text).map(word => word.text) {
    ["term", index, value] if index.to_int() == asked_index => :term(parse_term(value) catch bad {
      return match bad {
        :not_an_integer => :slip(not_a_term)
        // It would be just as long the next time.
        :too_long => :fatal(not_a_term)
      }
    })
    ["stop"] => :stop
    else => :slip("expected: term {asked_index} VALUE, or stop")
  }
}

pub fn is_blank(line: [u8]) -> Bool { line.utf8() is some(text) and text.is_blank() }

// Fails on what arrived of a line before the notebook closed its sending side, since it may have
// been cut short. A blank has nothing to lose.
pub fn check_unended_line(part: [u8]) {
  if not is_blank(part) { fail BadLine { reason: "the last line has no newline" } }
}

// Closing the sending side is a stop anyway, so `stop` can do without its newline.
pub fn check_unended_reply(part: [u8], asked_index: Int) {
  if parse_reply(part.trim(), asked_index) is not :stop { check_unended_line(part) }
}

// Spaces and tabs cut a line into numbered runs, and commas cut a run into words.
data Word { text: Str, run: Int }

fn split_words(line: Str) -> List<Word> {
  var words = List<Word>()
  for run, part in line.split_in(spaces) {
    for text in part.split(',') {
      if not text.is_empty() { words.push(Word { text, run }) }
    }
  }

  words
}

// Whether a notebook that sent this term would have it accepted. The sign isn't a digit.
pub fn is_allowed_term(term: Integer) -> Bool { term.magnitude.decimal().size <= max_digits }

type BadTerm = not_an_integer | too_long

fn parse_term(word: Str) -> Integer {
  unsigned = word.strip_prefix("-") else word.trim_prefix("+")
  if unsigned.is_empty() or unsigned.skip(0, digits) < unsigned.size { fail BadTerm.not_an_integer }
  Integer.parse_decimal(word, max_digits) else fail BadTerm.too_long
}

fn parse_option(name: Str, value: Str, low: Size, high: Size) -> Size {
  if value.to_int() is some(number) and low <= number <= high { return number }
  fail BadLine { reason: "{name} must be {low} to {high}" }
}
