test "a wanted key's status depends on what was observed" {
  expect compare<Int>(1, :unknown) == :unknown
  expect compare<Int>(1, :absent) == :missing
  expect compare<Int>(1, :present(2)) == :different
  expect compare<Int>(1, :present(1)) == :settled
}

test "a key that isn't wanted has a status only while it's present" {
  expect compare<Int>(none, :present(1)) == :surplus
  expect compare<Int>(none, :absent) is none
  expect compare<Int>(none, :unknown) is none
}

test "every status but settled is outstanding" {
  expect Status.all.filter(status => not is_outstanding(status)) == [:settled]
  expect not is_outstanding(none)
}
