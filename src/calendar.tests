import ./helpers { address_at }

test "dates are found in their usual spellings" {
  tail = each(
    "/e/2031/03",
    "/e/9999-3-14",
    "/e?d=14.03.2031",
    "/e/20310314",
    "/Calendar/7",
    "/e?year=2031",
  )
  expect has_date(address_at(tail))
}

test "other numbers aren't dates" {
  expect not has_date(
    address_at(each("/item/2031", "/item/2031/13", "/item/20311499", "/calendar"))
  )
}

test "a thread's page number isn't a month" {
  expect not has_date(address_at("/thread/4821/3")) and has_date(address_at("/e/4821/03"))
}

test "only the date is ignored" {
  expect undated("Nothing on Monday 3rd March 2031.") == undated("Nothing on Fri, 21st May 2040.")
  expect undated("Nothing on 3 March.") != undated("Dancing on 3 March.")
}
