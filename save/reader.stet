import ../layout/refusal { Refusal }

// Reads a save's numbers in order. Running out of them is damage.
pub data Reader { rest: [Int] }

pub fn Reader.number(edit self) -> Int fails Refusal {
  number = @rest.first() else fail :damaged
  @rest = @rest[1..]
  number
}

// Reads how many items a list has. A forged count is found out when the numbers run out, as each
// item takes at least one. So never reserve memory by it.
pub fn Reader.count(edit self) -> Size fails Refusal { Size.of(@number()) else fail :damaged }

// Reads 0 as false and 1 as true.
pub fn Reader.flag(edit self) -> Bool fails Refusal {
  number = @number()
  if not 0 <= number <= 1 { fail :damaged }
  number == 1
}
