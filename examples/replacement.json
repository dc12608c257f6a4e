{
  "property": {
    "market_value": 300000,
    "last_assessment": 200000,
    "exemptions": [
      {
        "name": "Homestead",
        "takes_off": { "dollars": 26000 },
        "covers": [{ "district": "County" }, { "district": "Schools", "levy": "Operating" }]
      }
    ]
  },
  "area": {
    "assessment_cap": 3,
    "rate_ceiling": 10,
    "districts": [
      { "name": "County", "levies": [{ "name": "General", "rate": 3, "is_under_ceiling": true }] },
      { "name": "Fire", "levies": [{ "name": "General", "rate": 1.5, "is_under_ceiling": true }] },
      {
        "name": "Schools",
        "levies": [
          { "name": "Operating", "rate": 5, "is_under_ceiling": true },
          { "name": "Bond", "rate": 1.25, "is_under_ceiling": false }
        ]
      }
    ]
  },
  "proposal": {
    "district": "Schools",
    "levy": { "name": "Combined", "rate": 5.5, "is_under_ceiling": true },
    "replaces": [{ "levy": "Operating", "expires": true }, { "levy": "Bond", "expires": false }]
  }
}
