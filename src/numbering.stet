// Numbers the names of counties or districts, in the order that they first appear.
import ./characters { is_legible }

pub type Numbering { pub readonly numbers: Map<Text, Size> = Map() }
  claim every at, entry in @numbers.entry_list() { entry.value == at }
  claim every name, _ in @numbers { is_legible(name) }

pub fn Numbering.new() -> Numbering { Numbering {} }

pub fn Numbering.number(edit self, name: Str) -> Size {
  proved require is_legible(name)
  claim @numbers.get(name) == result
  claim every other, number in old @numbers { @numbers.get(other) == number }

  next = @numbers.size
  @numbers.get_or_insert(name, next)
}

pub fn Numbering.names(self) -> Set<Text> {
  claim every name, number in @numbers { number < result.size and result.keys()[number] == name }
  claim every name in result.keys() { is_legible(name) }

  Set.of(@numbers.keys())
}
