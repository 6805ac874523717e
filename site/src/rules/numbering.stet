// Gives each different text a number, counting from 0 in the order that they're met.
pub type Numbering { numbers: Map<Text, Size> = Map(), pub readonly names: List<Text> = [] }
  claim every name, number in @numbers { number < @names.size and @names[number] == name }
  claim every number, name in @names { @numbers.get(name) == number }

pub fn Numbering.new() -> Numbering { Numbering {} }

pub fn Numbering.number_of(edit self, name: Str) -> Size {
  claim result < @names.size and @names[result] == name
  claim (old @names).is_prefix_of(@names)

  if @numbers.get(name) is some(number) { return number }
  number = @names.size
  @names.push(name)
  @numbers[name] = number
  number
}
