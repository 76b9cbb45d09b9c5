fn length_in(name: Str, written: Str) -> Length? {
  convention = Convention.read(name) else panic("that's a convention")
  convention.length_of(Number.read(written) else panic("that's a number"))
}

test "the same digits mean different lengths in different conventions" {
  expect length_in("inch-2.4-omit-leading", "125") == 0.3175
  expect length_in("inch-2.4-omit-trailing", "125") == 317.5
  expect length_in("inch-2.4-omit-trailing", "-0125") == -31.75
  expect length_in("mm-3.3-omit-leading", "+125") == 0.125
  expect length_in("mm-3.3-omit-trailing", "1") == 100
  expect length_in("mm-3.3-omit-none", "012500") == 12.5
}

test "a decimal point outranks the format" {
  name = each("inch", "inch-2.4-omit-leading", "inch-2.3-omit-trailing", "inch-2.5-omit-none")
  expect length_in(name, "1.25") == 31.75
  expect length_in(name, "-.5") == -12.7
  expect length_in(name, "10.") == 254
  expect length_in(name, "10.000000000000000000000000") == 254
  expect length_in(name, each("0", "-00", ".0", "00000000")) == 0
}

test "a number that doesn't fit the format has no length" {
  expect length_in("inch-2.4-omit-leading", "1234567") is none
  expect length_in("inch-2.4-omit-trailing", "0123456") is none
  expect length_in("inch-2.4-omit-none", "12345") is none
  expect length_in("inch", "12") is none
}

test "what isn't a number is refused" {
  expect Number.read(each("", "-", ".", "1.2.3", "--1", "-+1", "1-", "99999999999999999999"))
    is none
}

test "what isn't a convention is refused" {
  expect Convention.read(each("", "cm", "mm-", "mm-3.3", "mm-3-omit-none", "mm-3.3-omit-")) is none
}

test "a convention's name reads back" (convention: Convention) {
  expect Convention.read("{convention}") == convention
}
