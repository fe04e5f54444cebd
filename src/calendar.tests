import ./samples { date }

test "years end on the same date, and a leap day's end no earlier" {
  expect years_after(date("2023-09-10"), 3) == date("2026-09-10")
  expect years_after(date("2023-09-10"), 0) == date("2023-09-10")
  expect years_after(date("2024-02-29"), 3) == date("2027-03-01")
  expect years_after(date("2024-02-29"), 4) == date("2028-02-29")
  expect years_after(date("9998-01-01"), 2) is none
}
