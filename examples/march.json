{
  "activities": ["inspection", "tamping", "signal test"],
  "lines": [
    {
      "name": "Coast", "sections": ["Viaduct", "Harbour"],
      "allowance_minutes": 480, "diversion": "Moor",
      "windows": [
        {"start": "2027-03-06 23:00", "end": "2027-03-07 05:00"},
        {"start": "2027-03-13 23:00", "end": "2027-03-14 05:00"}
      ]
    },
    {
      "name": "Moor", "sections": ["Summit"], "allowance_minutes": 600,
      "windows": [{"start": "2027-03-06 23:00", "end": "2027-03-07 05:00"}]
    }
  ],
  "jobs": [
    {"id": "B1", "team": "Bridges", "line": "Coast", "sections": ["Viaduct"],
     "activity": "inspection", "incompatible": ["tamping"],
     "minutes": 240, "deadline": "2027-03-08 00:00"},
    {"id": "S1", "team": "Signals", "line": "Coast", "sections": ["Viaduct", "Harbour"],
     "activity": "signal test", "minutes": 120, "deadline": "2027-03-31 00:00"},
    {"id": "T1", "team": "Track", "line": "Coast", "sections": ["Viaduct"],
     "activity": "tamping", "minutes": 180, "deadline": "2027-03-10 00:00"},
    {"id": "T2", "team": "Track", "line": "Moor", "sections": ["Summit"],
     "activity": "tamping", "minutes": 150, "deadline": "2027-03-12 00:00"},
    {"id": "S2", "team": "Signals", "line": "Moor", "sections": ["Summit"],
     "activity": "signal test", "minutes": 90, "deadline": "2027-03-20 00:00"},
    {"id": "T3", "team": "Track", "line": "Coast", "sections": ["Viaduct"],
     "activity": "tamping", "minutes": 300, "deadline": "2027-03-31 00:00"},
    {"id": "B2", "team": "Bridges", "line": "Moor", "sections": ["Summit"],
     "activity": "inspection", "minutes": 420, "deadline": "2027-04-30 00:00"}
  ]
}
