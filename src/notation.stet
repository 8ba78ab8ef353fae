// Writes formulas as a mathematician would type them.
import big { Integer }
import ./formula { Formula, Rule, strand_start }

// One of the products that a sum adds or subtracts.
data Summand { is_negative: Bool, product: Text }

// Returns, for example, "a(2*n) = n^2; a(1) = 3, a(2*n+1) = 2*a(2*n-1)".
pub fn write(formula: Formula) -> Text {
  List.filled_by(formula.strands.size, strand => write_strand(formula, strand)).join("; ")
}

fn write_strand(formula: Formula, strand: Int) -> Text {
  stride = formula.strands.size
  rule = formula.strands[strand]
  first_seed = formula.first_index + strand_start(formula.first_index, stride, strand)

  var text = ""
  for step, seed in rule.seeds { text.add("a({first_seed + step * stride}) = {seed}, ") }
  "{text}{write_term(stride, strand)} = {write_right_side(rule, stride, strand)}"
}

// Returns "a(stride*n+offset)", less the parts that change nothing.
fn write_term(stride: Int, offset: Int) -> Text {
  multiple = if stride == 1 { "n" } else { "{stride}*n" }
  shift = if offset > 0 { "+{offset}" } else if offset < 0 { "{offset}" } else { "" }
  "a({multiple}{shift})"
}

fn write_right_side(rule: Rule, stride: Int, strand: Int) -> Text {
  var summands = List<Summand>()
  for back, weight in rule.weights {
    term = write_term(stride, strand - (back + 1) * stride)
    match monomials(weight) {
      [] => {}
      [only] => summands.push(Summand { ..only, product: multiply(only.product, term) })
      several => summands.push(Summand { is_negative: false, product: "{grouped(several)}*{term}" })
    }
  }

  summands.append(monomials(rule.constant))

  divisor = write_sum(monomials(rule.divisor))
  if divisor == "1" { return write_sum(summands) }
  is_one_factor = not divisor.bytes.any(byte => byte is ' ' | '*' | '-')
  if is_one_factor { "{grouped(summands)}/{divisor}" } else { "{grouped(summands)}/({divisor})" }
}

// Returns the monomials that aren't 0, starting with the highest power.
fn monomials(coefficients: [Integer]) -> List<Summand> {
  var summands = List<Summand>()
  for power, coefficient in reverse coefficients {
    if coefficient.is_zero() { continue }
    variable = if power == 0 { "1" } else if power == 1 { "n" } else { "n^{power}" }
    product = multiply("{coefficient.magnitude}", variable)
    summands.push(Summand { is_negative: coefficient.negative, product })
  }

  summands
}

fn multiply(left: Str, right: Str) -> Text {
  if left == "1" { right } else if right == "1" { left } else { "{left}*{right}" }
}

fn grouped(summands: [Summand]) -> Text {
  if summands.size > 1 { "({write_sum(summands)})" } else { write_sum(summands) }
}

fn write_sum(summands: [Summand]) -> Text {
  first = summands.first() else return "0"
  var text = if first.is_negative { "-{first.product}" } else { first.product }
  for summand in summands[1..] {
    text.add(if summand.is_negative { " - " } else { " + " })
    text.add(summand.product)
  }

  text
}
