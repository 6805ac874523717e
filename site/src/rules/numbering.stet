// Gives each different name a number, counting from 0 in the order that they're met.
pub type Numbering<T: Key + Copy + Owned> {
  numbers: Map<T, Size> = Map(),
  pub readonly names: List<T> = [],
}
  claim every name, number in @numbers { number < @names.size and @names[number] == name }
  claim every number, name in @names { @numbers.get(name) == number }

pub fn Numbering.new() -> Numbering<T> { Numbering {} }

pub fn Numbering.number_of(edit self, name: T) -> Size {
  claim result < @names.size and @names[result] == name
  claim (old @names).is_prefix_of(@names)

  next = @names.size
  number = copy @numbers.get_or_insert(name, next)
  if number == next { @names.push(name) }
  number
}
