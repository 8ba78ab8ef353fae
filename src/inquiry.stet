// What one call knows: the terms so far, and the guesses that still stand.
import big { Integer }
import ./formula { Formula }
import ./method { Method }
import ./refit

part proofs/inquiry

pub type Guess {
  pub readonly id: Int,
  pub readonly method: Method,
  pub readonly formula: Formula,
  // The method made this guess from just this many terms, so the later ones are tests.
  pub readonly fitted_count: Size,
}

pub type Inquiry {
  pub readonly first_index: Size,
  // How many terms each strand of a formula has to predict.
  pub readonly required_tests: Size,
  pub readonly terms: List<Integer>,
  pub readonly standing: List<Guess> = [],
  // How many fresh terms arrived while no guess stood.
  pub readonly explored_count: Int = 0,
  last_id: Int = 0,
} where required_tests >= 1
  // Every standing guess reproduces all the supplied terms.
  claim every guess in @standing {
    guess.formula.first_index == @first_index and guess.formula.reproduces(@terms)
  }

  claim every guess in @standing { guess.fitted_count <= @terms.size and guess.id <= @last_id }

  // The notebook's options stay as it gave them.
  claim every method {
    @first_index == old @first_index and @required_tests == old @required_tests
  }

  // Every term that arrives with no guess is counted, and nothing else changes the count.
  claim every method {
    @explored_count - old @explored_count
      == if (old @standing).is_empty() { @terms.size - (old @terms).size } else { 0 }
  }

  // A line names a guess by its id, so no two share one.
  claim every later in 0..@standing.size {
    every earlier in 0..later { @standing[earlier].id < @standing[later].id }
  }

pub fn Inquiry.new(first_index: Size, required_tests: Size, take terms: List<Integer>) -> Inquiry {
  require required_tests >= 1
  claim result.first_index == first_index and result.required_tests == required_tests
  claim result.terms == terms and result.standing.is_empty() and result.explored_count == 0

  Inquiry { first_index, required_tests, terms }
}

// The index of the first term that hasn't been supplied.
pub fn Inquiry.next_index(self) -> Int { @first_index + @terms.size }

// Lets a formula stand as a guess, or returns none if it doesn't reproduce the terms.
pub fn Inquiry.propose(edit self, method: Method, take formula: Formula) -> Guess? {
  claim (result is not none) == (formula.first_index == @first_index and formula.reproduces(@terms))
  claim @terms == old @terms
  claim match result {
    some(guess) => @standing == old @standing + [guess]
      and guess.method == method
      and guess.formula == formula
      and guess.fitted_count == @terms.size
    none => @standing == old @standing
  }

  if formula.first_index != @first_index or not formula.fits(@terms) { return none }
  @last_id += 1
  guess = Guess { id: @last_id, method, formula, fitted_count: @terms.size }
  @standing.push(guess)
  guess
}

// Records that a standing guess was also made from fewer terms, so that the rest count as tests.
pub fn Inquiry.backdate(edit self, at: Size, fitted_count: Size) {
  require at < @standing.size, fitted_count < @standing[at].fitted_count

  // A term never tests a guess that needed it.
  proved require refit.guesses(@standing[at].method, @standing[at].formula, @terms[..fitted_count])

  claim @terms == old @terms and @standing.size == (old @standing).size
  claim every other in 0..@standing.size {
    @standing[other]
      == if other == at {
        Guess { ..(old @standing)[at], fitted_count }
      } else {
        (old @standing)[other]
      }
  }

  // This never makes the notebook compute a term that it wouldn't have had to.
  claim if @needs_term() { (old self).needs_term() }

  @standing[at].fitted_count = fitted_count
}

// Records the next term, and returns the guesses that it refutes, which no longer stand.
pub fn Inquiry.add_term(edit self, take term: Integer) -> List<Guess> {
  claim @terms == old @terms + [term]
  claim @standing == (old @standing).filter(guess => guess.formula.gives(old @terms, term.value()))
  claim result == (old @standing).filter(guess => not guess.formula.gives(old @terms, term.value()))

  if @standing.is_empty() { @explored_count += 1 }

  var kept = List<Guess>(), refuted = List<Guess>()
  for guess in @standing {
    if guess.formula.predicts(@terms, term) { kept.push(guess) } else { refuted.push(guess) }
  }

  @standing = kept
  @terms.push(term)
  refuted
}

// How many of one strand's terms came after those that the guess was fitted to, and were as it
// predicted.
spec fn Inquiry.passed_tests(self, guess: Guess, strand: Int) -> Int {
  range_list(guess.fitted_count, @terms.size).count(at => {
    (@first_index + at) % guess.formula.strands.size == strand
      and 0 <= at < @terms.size
      and guess.formula.gives(@terms[..at], @terms[at].value())
  })
}

// What it means for a guess to be tested.
pub spec fn Inquiry.has_passed(self, guess: Guess) -> Bool {
  every strand in 0..guess.formula.strands.size { @passed_tests(guess, strand) >= @required_tests }
}

// A term only tests its own strand, so an interleaving needs more of them.
pub fn Inquiry.is_tested(self, guess: Guess) -> Bool {
  claim if @standing.has(guess) { result == @has_passed(guess) } by {
    strands_share_terms(self, guess)
  }

  // A guess that's called tested has predicted a term that it wasn't fitted to.
  claim if result and @standing.has(guess) {
    guess.fitted_count < @terms.size
      and guess.formula.gives(@terms[..guess.fitted_count], @terms[guess.fitted_count].value())
  }

  @terms.size - guess.fitted_count >= @required_tests * guess.formula.strands.size
}

// Ties go by method and not by id, so the answer doesn't depend on who won a race.
pub fn Inquiry.simplest(self) -> Guess? {
  claim (result is none) == @standing.is_empty()
  claim if result is some(best) {
    @standing.has(best) and every guess in @standing { best.formula.size() <= guess.formula.size() }
  }

  claim if result is some(best) {
    every guess in @standing {
      if guess.formula.size() == best.formula.size() { Int(best.method) <= Int(guess.method) }
    }
  }

  @standing.min_by(guess => (guess.formula.size(), Int(guess.method)))
}

// Whether each of this inquiry's guesses also stands in the other, under any id and in any place.
spec fn Inquiry.is_within(self, other: Inquiry) -> Bool {
  every guess in @standing {
    any twin in other.standing {
      twin.method == guess.method and twin.formula == guess.formula
    }
  }
}

// The order in which the methods finish doesn't change whose guess is the answer.
pub proof fn answer_ignores_the_race(one: Inquiry, other: Inquiry) {
  require one.is_within(other), other.is_within(one)
  claim one.simplest()?.method == other.simplest()?.method
}

// Whether there's a guess that would be the answer, but that hasn't been tested.
pub fn Inquiry.needs_term(self) -> Bool {
  claim result == (@simplest() is some(best) and not @has_passed(best))

  @simplest() is some(best) and not @is_tested(best)
}

// Returns the next `count` terms by the guess, or those before the first that isn't an integer.
pub fn Inquiry.predictions(self, guess: Guess, count: Size) -> List<Integer> {
  claim every at in 0..result.size {
    guess.formula.gives(@terms + result[..at], result[at].value())
  }

  claim result.size <= count
  claim result.size == count
    or every term: Integer { not guess.formula.gives(@terms + result, term.value()) }

  var terms = copy @terms
  for _ in 0..count { terms.push(guess.formula.next(terms) else break) }
  terms.split_off(@terms.size)
}
