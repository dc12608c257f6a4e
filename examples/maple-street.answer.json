{
  "without_proposal": {
    "assessed": 206000.00,
    "requested_rate": 9.500000,
    "districts": [
      {
        "name": "County",
        "taxable": 180000.00,
        "lines": [
          {
            "levy": {
              "name": "General",
              "rate": 3.000000,
              "is_under_ceiling": true
            },
            "taxable": 180000.00,
            "billed_rate": 3.000000,
            "tax": 540.00
          }
        ],
        "total": 540.00
      },
      {
        "name": "Fire",
        "taxable": 206000.00,
        "lines": [
          {
            "levy": {
              "name": "General",
              "rate": 1.500000,
              "is_under_ceiling": true
            },
            "taxable": 206000.00,
            "billed_rate": 1.500000,
            "tax": 309.00
          }
        ],
        "total": 309.00
      },
      {
        "name": "Schools",
        "taxable": 206000.00,
        "lines": [
          {
            "levy": {
              "name": "Operating",
              "rate": 5.000000,
              "is_under_ceiling": true
            },
            "taxable": 180000.00,
            "billed_rate": 5.000000,
            "tax": 900.00
          },
          {
            "levy": {
              "name": "Bond",
              "rate": 1.250000,
              "is_under_ceiling": false
            },
            "taxable": 206000.00,
            "billed_rate": 1.250000,
            "tax": 257.50
          }
        ],
        "total": 1157.50
      }
    ],
    "total": 2006.50
  },
  "with_proposal": {
    "assessed": 206000.00,
    "requested_rate": 12.500000,
    "districts": [
      {
        "name": "County",
        "taxable": 180000.00,
        "lines": [
          {
            "levy": {
              "name": "General",
              "rate": 3.000000,
              "is_under_ceiling": true
            },
            "taxable": 180000.00,
            "billed_rate": 2.400000,
            "tax": 432.00
          }
        ],
        "total": 432.00
      },
      {
        "name": "Fire",
        "taxable": 206000.00,
        "lines": [
          {
            "levy": {
              "name": "General",
              "rate": 1.500000,
              "is_under_ceiling": true
            },
            "taxable": 206000.00,
            "billed_rate": 1.200000,
            "tax": 247.20
          }
        ],
        "total": 247.20
      },
      {
        "name": "Schools",
        "taxable": 206000.00,
        "lines": [
          {
            "levy": {
              "name": "Operating",
              "rate": 5.000000,
              "is_under_ceiling": true
            },
            "taxable": 180000.00,
            "billed_rate": 4.000000,
            "tax": 720.00
          },
          {
            "levy": {
              "name": "Bond",
              "rate": 1.250000,
              "is_under_ceiling": false
            },
            "taxable": 206000.00,
            "billed_rate": 1.250000,
            "tax": 257.50
          },
          {
            "levy": {
              "name": "Technology",
              "rate": 3.000000,
              "is_under_ceiling": true
            },
            "taxable": 206000.00,
            "billed_rate": 2.400000,
            "tax": 494.40
          }
        ],
        "total": 1471.90
      }
    ],
    "total": 2151.10
  },
  "changes": [
    {
      "district": "County",
      "amount": -108.00
    },
    {
      "district": "Fire",
      "amount": -61.80
    },
    {
      "district": "Schools",
      "amount": 314.40
    }
  ],
  "proposed_tax": 494.40,
  "cost": 144.60
}
