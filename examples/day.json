{
  "period": { "from": "2027-01-12", "through": "2027-01-12" },
  "sites": [{ "name": "Harbor", "zone": "America/New_York" }],
  "scans": [{
    "name": "CT head", "specialty": "neuro",
    "urgencies": [{ "name": "stat", "reading_minutes": 20, "target_minutes": 60 }]
  }],
  "readers": [
    {
      "name": "Ana Ruiz", "zone": "America/New_York", "specialties": ["neuro"],
      "approvals": [{ "site": "Harbor", "from": "2027-01-01", "through": "2027-12-31" }],
      "shifts": [{ "from": "2027-01-01", "through": "2027-12-31", "start": "08:00", "end": "18:00" }]
    },
    {
      "name": "Ben Okafor", "zone": "Australia/Sydney", "specialties": ["neuro"],
      "approvals": [{ "site": "Harbor", "from": "2026-01-13", "through": "2027-01-12" }],
      "shifts": [{ "from": "2027-01-01", "through": "2027-12-31", "start": "09:00", "end": "19:00" }]
    }
  ]
}
