{
  "time_zone": "Europe/Berlin",
  "first_day": "2027-03-22",
  "last_day": "2027-04-04",
  "staff_hours": [
    {"days": ["mon", "tue", "wed", "thu"], "from": "08:00", "to": "17:00"},
    {"days": ["fri"], "from": "08:00", "to": "14:00"}
  ],
  "holidays": ["2027-03-26", "2027-03-29"],
  "extra_hours": [],
  "downtime": {
    "cycler": [],
    "sequencer": [{"from": "2027-04-01T06:00", "to": "2027-04-01T12:00"}]
  }
}
