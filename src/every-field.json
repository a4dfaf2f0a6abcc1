{"contract": {"name": "ERP", "price": 450000.00, "promises": [
  {"name": "License", "kind": "distinct_units", "standalone_price": 200000.00,
   "deliveries": [{"month": "2026-01", "units": 1}]},
  {"name": "Build", "kind": "single_obligation", "standalone_price": 180000.00,
   "deliveries": [{"month": "2026-01", "through": "2026-06", "units": 200}]},
  {"name": "Support", "kind": "distinct_units", "standalone_price": 120000.00,
   "deliveries": [{"month": "2026-01", "through": "2026-12", "units": 1}]}]},
 "changes": [
  {"closed_through": "2026-03", "update": {"name": "March", "month": "2026-04", "progress": []}},
  {"closed_through": "2026-03", "update": {"name": "Hours", "month": "2026-05", "progress": [
    {"promise": "Support", "deliveries": []},
    {"promise": "Build", "actuals": [{"month": "2026-04", "units": 120}],
     "deliveries": [{"month": "2026-05", "through": "2026-06", "units": 240}]}]}},
  {"closed_through": "2026-07", "booked_as": "forward_spread", "amends": "ERP", "modification": {
    "name": "Seats", "month": "2026-08", "price_change": 5000.00,
    "add": [{"name": "Seats", "kind": "distinct_units", "standalone_price": 20000.00,
      "deliveries": [{"month": "2026-08", "through": "2026-12", "units": 1}]}],
    "revise": [{"promise": "Build", "deliveries": [], "standalone_price": 90000.00}],
    "standalone_prices": {"Support": 240000.00}}}]}
