{
  "contract": {
    "name": "Birch supply",
    "price": 12000.00,
    "promises": [
      {
        "name": "Valves",
        "kind": "distinct_units",
        "standalone_price": 12000.00,
        "deliveries": [{ "month": "2026-01", "through": "2026-04", "units": 30 }]
      }
    ]
  },
  "changes": [
    {
      "closed_through": "2026-01",
      "booked_as": "separate_contract",
      "modification": {
        "name": "Pump order",
        "month": "2026-02",
        "price_change": 4900.00,
        "add": [
          {
            "name": "Pumps",
            "kind": "distinct_units",
            "standalone_price": 5000.00,
            "deliveries": [{ "month": "2026-03", "units": 2 }]
          }
        ]
      }
    },
    {
      "closed_through": "2026-02",
      "modification": {
        "name": "Discounted valves",
        "month": "2026-03",
        "price_change": 2400.00,
        "add": [
          {
            "name": "More valves",
            "kind": "distinct_units",
            "standalone_price": 2850.00,
            "deliveries": [{ "month": "2026-05", "units": 30 }]
          }
        ],
        "standalone_prices": { "Valves": 11400.00 }
      }
    }
  ]
}
