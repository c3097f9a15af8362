fn year_before(today: Str) -> Text? {
  "{try Period.last_12_months.first_day(try time.Date.parse(today))}"
}

expect year_before("2027-03-01") == "2026-03-01" and year_before("2027-01-01") == "2026-01-01"
expect year_before("2027-12-31") == "2026-12-31" and year_before("9999-12-31") == "9998-12-31"

// A year isn't always 365 days.
expect year_before("2028-02-28") == "2027-02-28" and year_before("2028-02-29") == "2027-02-28"
expect year_before("2028-03-01") == "2027-03-01"
expect year_before("2029-02-28") == "2028-02-28" and year_before("2029-03-01") == "2028-03-01"
