{
  "max_discount_percent": 5,
  "max_premium_percent": 5,
  "rows": [
    {
      "scope": "distinct_added",
      "pricing": "at_standalone",
      "treatment": "separate_contract",
      "note": "ASC 606-10-25-12"
    },
    { "remaining": "distinct", "treatment": "forward_spread", "note": "ASC 606-10-25-13(a)" },
    { "remaining": "part_done", "treatment": "catch_up", "note": "ASC 606-10-25-13(b)" },
    { "remaining": "mixed", "treatment": "catch_up", "note": "ASC 606-10-25-13(c)" },
    { "treatment": "catch_up", "note": "a change that concerns past deliveries is booked at once" }
  ]
}
