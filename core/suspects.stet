// The numbers of one flag's suspects, as a set.
//
// A flag seldom has more than one suspect at a time. So one is kept in place, where it costs no
// allocation and no hashing.

pub type Suspects { one: Size? = none, others: Set<Int> = Set() }
  claim if @one is some(number) { not @others.has(number) }

pub spec fn Suspects.has(self, number: Int) -> Bool { @one == number or @others.has(number) }

pub fn Suspects.new() -> Suspects {
  claim every number: Int { not result.has(number) }

  Suspects {}
}

pub fn Suspects.add(edit self, number: Size) {
  claim every other: Int { @has(other) == ((old self).has(other) or other == number) }

  if @one is none and @others.is_empty() {
    @one = number
  } else if @one != number {
    @others.add(number)
  }
}

pub fn Suspects.remove(edit self, number: Int) {
  claim every other: Int { @has(other) == ((old self).has(other) and other != number) }

  if @one == number { @one = none } else { @others.swap_remove(number) }
}

// Adds each suspect to the list, in no particular order.
pub fn Suspects.add_to(self, edit numbers: List<Int>) {
  claim every number: Int {
    numbers.has(number) == ((old numbers).has(number) or @has(number))
  }

  if @one is some(number) { numbers.push(number) }
  for number in @others { numbers.push(number) }
}
