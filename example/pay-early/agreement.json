{
  "period": { "first": "2027-04-05", "last": "2027-04-27" },
  "standard_day": "8:00",
  "standard_week": "40:00",
  "max_day": "10:00",
  "max_week": "52:00",
  "long_week": "48:00",
  "max_long_weeks_in_a_row": 3,
  "max_long_weeks_per_quarter": 3,
  "max_workdays": 17,
  "max_workdays_per_week": 6,
  "max_workdays_in_a_row": 6,
  "max_busy_workdays_in_a_row": 12,
  "busy_seasons": [{ "first": "2027-04-05", "last": "2027-04-18" }]
}
