type Number = Int where 0 <= it < 4
type Change = add(Number) | remove(Number)

test "it lists each number of a plain set once" (changes: List<Change>) {
  var suspects = Suspects(), plain = Set<Int>()
  for change in changes {
    match change {
      :add(number) => {
        suspects.add(number)
        plain.add(number)
      }
      :remove(number) => {
        suspects.remove(number)
        plain.swap_remove(number)
      }
    }

    var listed = List<Int>()
    suspects.add_to(edit listed)
    expect listed.sorted() == plain.keys().sorted()
  }
}

test "one suspect at a time never needs the set" {
  var suspects = Suspects()
  for number in 0..3 {
    for _ in 0..2 { suspects.add(number) }
    expect suspects.others is none
    suspects.remove(number)
  }
}
