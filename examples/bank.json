{
  "calendars": {
    "london": {
      "zone": "Europe/London",
      "first_year": 2027,
      "last_year": 2027,
      "holidays": ["2027-01-01", "2027-03-26", "2027-03-29", "2027-05-03", "2027-05-31",
                   "2027-08-30", "2027-12-27", "2027-12-28"]
    },
    "new-york": {
      "zone": "America/New_York",
      "first_year": 2027,
      "last_year": 2027,
      "holidays": ["2027-01-01", "2027-01-18", "2027-02-15", "2027-03-26", "2027-05-31",
                   "2027-06-18", "2027-07-05", "2027-09-06", "2027-11-25", "2027-12-24"]
    }
  },
  "systems": {
    "database": {
      "windows": [
        {"calendar": "london", "on": "business_days", "from": "19:00", "until": "D+1 05:00"},
        {"calendar": "london", "on": "non_business_days", "from": "00:00", "until": "24:00"}
      ]
    },
    "ledger": {
      "depends_on": ["database"],
      "windows": [{"calendar": "london", "on": "every_day", "from": "18:00", "until": "D+1 06:00"}]
    },
    "payments": {
      "depends_on": ["ledger"],
      "windows": [{"calendar": "london", "on": "every_day", "from": "00:00", "until": "24:00"}]
    },
    "trading": {
      "depends_on": ["database"],
      "windows": [{"calendar": "new-york", "on": "every_day", "from": "00:00", "until": "24:00"}]
    }
  },
  "freezes": {
    "dollar-cutoff": {
      "systems": ["payments"],
      "when": {"calendar": "new-york", "on": "business_days", "from": "17:30", "until": "19:00"}
    },
    "us-trading-hours": {
      "systems": ["trading"],
      "when": {"calendar": "new-york", "on": "business_days", "from": "09:30", "until": "16:00"}
    },
    "month-end": {
      "systems": ["ledger"],
      "when": {"calendar": "london", "on": {"business_day_of_month": -1},
               "from": "T-1 17:00", "until": "T+1 09:00"}
    },
    "stress-test": {
      "systems": ["ledger", "trading"],
      "when": {"calendar": "london", "on": {"dates": ["2027-02-13"]},
               "from": "00:00", "until": "D+1 24:00"}
    }
  },
  "exceptions": {
    "CAB-1042": {"freeze": "month-end", "from": "2027-01-30T20:00Z", "until": "2027-01-31T00:00Z"}
  }
}
