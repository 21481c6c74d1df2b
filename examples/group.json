{
  "period": { "from": "2027-03-12", "through": "2027-03-15" },
  "sites": [
    { "name": "Harbor", "zone": "America/New_York" },
    { "name": "Lakeside", "zone": "America/Chicago", "scans": ["Chest X-ray"] }
  ],
  "scans": [
    { "name": "CT head", "specialty": "neuro", "urgencies": [
      { "name": "stat", "reading_minutes": 20, "target_minutes": 60 },
      { "name": "routine", "reading_minutes": 30, "target_minutes": 1440 }
    ] },
    { "name": "Chest X-ray", "specialty": "chest", "urgencies": [
      { "name": "urgent", "reading_minutes": 10, "target_minutes": 240 }
    ] }
  ],
  "readers": [
    {
      "name": "Ana Ruiz", "zone": "America/New_York", "specialties": ["neuro", "chest"],
      "approvals": [
        { "site": "Harbor", "from": "2026-07-01", "through": "2028-06-30" },
        { "site": "Lakeside", "from": "2026-07-01", "through": "2028-06-30" }
      ],
      "shifts": [{ "from": "2027-01-01", "through": "2027-12-31", "start": "08:00", "end": "18:00" }]
    },
    {
      "name": "Ben Okafor", "zone": "Australia/Sydney", "specialties": ["neuro", "chest"],
      "approvals": [
        { "site": "Harbor", "from": "2025-03-15", "through": "2027-03-14" },
        { "site": "Lakeside", "from": "2026-01-01", "through": "2027-12-31" }
      ],
      "shifts": [{ "from": "2027-01-01", "through": "2027-12-31", "start": "09:00", "end": "19:00" }]
    },
    {
      "name": "Cleo Shah", "zone": "Europe/London", "specialties": ["neuro"],
      "approvals": [{ "site": "Harbor", "from": "2027-01-01", "through": "2027-12-31" }],
      "backup": [{
        "from": "2027-01-01", "through": "2027-12-31", "days": ["fri", "sat", "sun", "mon"],
        "start": "07:00", "end": "22:00", "call_out_minutes": 30, "urgencies": ["stat"]
      }]
    }
  ]
}
