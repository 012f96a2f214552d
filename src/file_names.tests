test "the terminal is found in a status, whatever the program is called" {
  name = each("snowpack", "snow pack", "a) S 1 2 3 4 (b")
  expect terminal_in("77 ({name}) R 70 77 70 34819 77 4194304") == Device { major: 136, minor: 3 }
}

test "a status that's cut short names no terminal" {
  expect terminal_in(each("", "77 (snowpack", "77 (snowpack) R 70 77 70")) is none
}

test "both parts of a large minor number are unpacked" {
  expect unpack_device(0x123_abc_45) == Device { major: 0xabc, minor: 0x12345 }

  // The status has a signed 32-bit number.
  expect unpack_device(-1) == Device { major: 0xfff, minor: 0xfffff }
}
