import ./helpers { address_at }

test "dates are found in their usual spellings" {
  tail = each(
    "/e/2031/03",
    "/e/9999-3-14",
    "/e?d=14.03.2031",
    "/e/20310314",
    "/Calendar/7",
    "/e?year=2031",
  )
  expect has_date(address_at(tail))
}

test "other numbers aren't dates" {
  expect not has_date(
    address_at(each("/item/2031", "/item/2031/13", "/item/20311499", "/calendar"))
  )
}

test "a thread's page number isn't a month" {
  expect not has_date(address_at("/thread/4821/3")) and has_date(address_at("/e/4821/03"))
}

test "only the date is ignored" {
  expect undated("Nothing on Monday 3rd March 2031.") == undated("Nothing on Fri, 21st May 2040.")
  expect undated("Nothing on 3 March.") != undated("Dancing on 3 March.")
}

test "a name has a date only if one of its words is about dates" (letters: List<u8>, number: u8) {
  unit = each("year", "month", "week", "day", "date")
  word = "x" + letters.map(choice => u8('o' + choice % 8)).utf8_lossy()
  titled = unit[..1].upper_ascii() + unit[1..]
  for name in ["{unit}", "{word}_{unit}", "{word}{titled}", "start{unit}", "end{unit}"] {
    expect has_date(address_at("/e?{name}={number}"))
  }

  for name in ["{word}{unit}", "{word}{unit}".upper_ascii()] {
    expect has_date(address_at("/e?{name}={number}")) == word.ends_with("to")
  }

  expect not has_date(address_at("/e?{unit}{word}={number}"))
}

test "in any script, letters and marks tell dated passages apart, and case doesn't" {
  for point in 0..0x3100 {
    char = Char.of(u32(point)) else panic("it's below the surrogates")
    is_spelling = unicode.category(char).label[..1] is "L" | "M"
    expect (undated("x{char}x") != undated("xx")) == is_spelling
    expect undated("x{char}x") == undated("x{unicode.lower_char(char)}x")
  }
}
