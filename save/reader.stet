import ../layout/refusal { Refusal }

// Reads a save's numbers in order. Running out of them is damage.
pub data Reader { rest: [Int] }

pub fn Reader.number(edit self) -> Int fails Refusal {
  number = @rest.first() else fail :damaged
  @rest = @rest[1..]
  number
}

// Reads how many items a list has. Each takes at least one number, so a count can't ask for more
// work than the save is long.
pub fn Reader.count(edit self) -> Size fails Refusal {
  count = @number()
  if not 0 <= count <= @rest.size { fail :damaged }
  count
}

// Reads 0 as false and 1 as true.
pub fn Reader.flag(edit self) -> Bool fails Refusal {
  number = @number()
  if not 0 <= number <= 1 { fail :damaged }
  number == 1
}
