// The numbers of one flag's suspects, as a set.
//
// A flag seldom has more than one suspect at a time. So one is kept in place, where it costs no
// allocation and no hashing. The set of the others is only made once it's needed, which keeps each
// flag small.

pub type Suspects { one: Size? = none, others: Box<Set<Int>>? = none }
  claim if @one is some(number) { not (@others is some(others) and others.value.has(number)) }

pub spec fn Suspects.has(self, number: Int) -> Bool {
  @one == number or (@others is some(others) and others.value.has(number))
}

pub fn Suspects.new() -> Suspects {
  claim every number: Int { not result.has(number) }

  Suspects {}
}

pub fn Suspects.add(edit self, number: Size) {
  claim every other: Int { @has(other) == ((old self).has(other) or other == number) }

  if @one == number { return }
  if @one is none and (@others is not some(others) or others.value.is_empty()) {
    @one = number
  } else if edit @others is some(others) {
    others.value.add(number)
  } else {
    @others = Box.of(Set<Int>.of([number]))
  }
}

pub fn Suspects.remove(edit self, number: Int) {
  claim every other: Int { @has(other) == ((old self).has(other) and other != number) }

  if @one == number {
    @one = none
  } else if edit @others is some(others) {
    others.value.swap_remove(number)
  }
}

// Adds each suspect to the list, in no particular order.
pub fn Suspects.add_to(self, edit numbers: List<Int>) {
  claim every number: Int {
    numbers.has(number) == ((old numbers).has(number) or @has(number))
  }

  if @one is some(number) { numbers.push(number) }
  others = @others else return
  for number in others.value { numbers.push(number) }
}
