import big { Integer }

pub fn integers(values: [Int]) -> List<Integer> { values.map(value => Integer.from_int(value)) }
