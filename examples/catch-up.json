{
  "contract": {
    "name": "Acme portal",
    "price": 126000.00,
    "promises": [
      {
        "name": "Build",
        "kind": "single_obligation",
        "standalone_price": 100000.00,
        "deliveries": [
          { "month": "2026-01", "through": "2026-02", "units": 300 },
          { "month": "2026-03", "units": 400 }
        ]
      },
      {
        "name": "Support",
        "kind": "distinct_units",
        "standalone_price": 40000.00,
        "deliveries": [{ "month": "2026-02", "through": "2026-05", "units": 1 }]
      }
    ]
  },
  "changes": [
    {
      "closed_through": "2026-02",
      "modification": {
        "name": "Redesign",
        "month": "2026-03",
        "price_change": 30000.00,
        "revise": [
          {
            "promise": "Build",
            "deliveries": [{ "month": "2026-03", "through": "2026-04", "units": 300 }]
          }
        ]
      }
    }
  ]
}
