{
  "closures": [
    {
      "line": "Coast",
      "time": {
        "start": "2027-03-06 23:00",
        "end": "2027-03-07 03:00"
      },
      "minutes": 240,
      "jobs": [
        {
          "id": "B1",
          "team": "Bridges",
          "time": {
            "start": "2027-03-06 23:00",
            "end": "2027-03-07 03:00"
          },
          "minutes_charged": 160
        },
        {
          "id": "S1",
          "team": "Signals",
          "time": {
            "start": "2027-03-06 23:00",
            "end": "2027-03-07 01:00"
          },
          "minutes_charged": 80
        }
      ]
    },
    {
      "line": "Moor",
      "time": {
        "start": "2027-03-07 03:00",
        "end": "2027-03-07 04:30"
      },
      "minutes": 90,
      "jobs": [
        {
          "id": "S2",
          "team": "Signals",
          "time": {
            "start": "2027-03-07 03:00",
            "end": "2027-03-07 04:30"
          },
          "minutes_charged": 90
        }
      ]
    }
  ],
  "refused": [
    {
      "reason": "blocked",
      "id": "T1",
      "best_time": {
        "start": "2027-03-06 23:00",
        "end": "2027-03-07 02:00"
      },
      "conflicts": [
        {
          "type": "incompatible",
          "job": "B1",
          "section": "Viaduct",
          "time": {
            "start": "2027-03-06 23:00",
            "end": "2027-03-07 03:00"
          }
        }
      ]
    },
    {
      "reason": "blocked",
      "id": "T2",
      "best_time": {
        "start": "2027-03-06 23:00",
        "end": "2027-03-07 01:30"
      },
      "conflicts": [
        {
          "type": "diversion",
          "job": "B1",
          "line": "Coast",
          "time": {
            "start": "2027-03-06 23:00",
            "end": "2027-03-07 03:00"
          }
        }
      ]
    },
    {
      "reason": "blocked",
      "id": "T3",
      "best_time": {
        "start": "2027-03-13 23:00",
        "end": "2027-03-14 04:00"
      },
      "conflicts": [
        {
          "type": "allowance",
          "year": 2027,
          "needed": 300,
          "left": 240
        }
      ]
    },
    {
      "reason": "no_window",
      "id": "B2",
      "longest_minutes": 360
    }
  ],
  "teams": [
    {
      "team": "Bridges",
      "minutes": 160
    },
    {
      "team": "Signals",
      "minutes": 170
    }
  ],
  "allowances": [
    {
      "line": "Coast",
      "year": 2027,
      "minutes_closed": 240,
      "allowance": 480
    },
    {
      "line": "Moor",
      "year": 2027,
      "minutes_closed": 90,
      "allowance": 600
    }
  ]
}
