// The owner's worked example, as the text of a case file.
import ./money { Money }

const terms = `{"name": "ERP", "price": 450000.00, "promises": [`
  + `{"name": "License", "kind": "distinct_units", "standalone_price": 200000.00,`
  + ` "deliveries": [{"month": "2026-01", "units": 1}]},`
  + `{"name": "Build", "kind": "single_obligation", "standalone_price": 180000.00,`
  + ` "deliveries": [{"month": "2026-01", "through": "2026-06", "units": 200}]},`
  + `{"name": "Support", "kind": "distinct_units", "standalone_price": 120000.00,`
  + ` "deliveries": [{"month": "2026-01", "through": "2026-12", "units": 1}]}]}`

// The usual policy makes this a forward spread.
pub const seats = `{"closed_through": "2026-07", "modification": {`
  + `"name": "Seats", "month": "2026-08", "price_change": 5000.00, "add": [`
  + `{"name": "Seats", "kind": "distinct_units", "standalone_price": 20000.00,`
  + ` "deliveries": [{"month": "2026-08", "through": "2026-12", "units": 1}]}]}}`

pub const discount = `{"closed_through": "2026-09", "modification": {`
  + `"name": "Discount", "month": "2026-10", "price_change": -3000.00}}`

pub const credit = `{"closed_through": "2026-12", "modification": {`
  + `"name": "Credit", "month": "2027-01", "price_change": -0.01}}`

// 30,000.00 is unearned when the two services are canceled.
pub fn cancel(price_change: Money) -> Text {
  `{"closed_through": "2026-09", "modification": {"name": "Cancel", "month": "2026-10", "revise": [`
    + `{"promise": "Support", "deliveries": []}, {"promise": "Seats", "deliveries": []}], `
    + "\"price_change\": {price_change}}}"
}

// A modification that changes only the price.
pub fn repricing(name: Str, closed_through: Str, month: Str, price_change: Money) -> Text {
  "\{\"closed_through\": \"{closed_through}\", \"modification\": \{\"name\": \"{name}\", "
    + "\"month\": \"{month}\", \"price_change\": {price_change}}}"
}

// Half of Build is done by then, and has earned 81,000.00.
pub const cut = booked(repricing("Cut", "2026-02", "2026-04", -90_000), "forward_spread")
pub const rise = repricing("Rise", "2026-04", "2026-05", 1000)

// Cancels Build, for a refund of what it was to earn from 2026-04 on.
pub fn cancel_build(closed_through: Str, month: Str) -> Text {
  repricing("Cancel", closed_through, month, -81_000)
    .replace(`"price_change"`, `"revise": [{"promise": "Build", "deliveries": []}], "price_change"`)
}

pub const late_cancel = cancel_build("2026-06", "2026-04")

// An update that gives one promise these deliveries, which are the items of a JSON list.
pub fn update(name: Str, closed_through: Str, month: Str, promise: Str, deliveries: Str) -> Text {
  "\{\"closed_through\": \"{closed_through}\", \"update\": \{\"name\": \"{name}\", "
    + "\"month\": \"{month}\", \"progress\": [\{\"promise\": \"{promise}\", "
    + "\"deliveries\": [{deliveries}]}]}}"
}

pub fn monthly_units(units: Int, first: Str, last: Str) -> Text {
  "\{\"month\": \"{first}\", \"through\": \"{last}\", \"units\": {units}}"
}

// The update "Hours", which gives Build these actuals, each as a month and its units.
pub fn hours(closed_through: Str, month: Str, actuals: [(Text, Int)], deliveries: Str) -> Text {
  listed = actuals.map(((when, units)) => "\{\"month\": \"{when}\", \"units\": {units}}").join(", ")
  update("Hours", closed_through, month, "Build", deliveries)
    .replace(`"deliveries"`, "\"actuals\": [{listed}], \"deliveries\"")
}

// It's entered while April is open, and plans `units` for each of May and June.
pub fn may_hours(actuals: [(Text, Int)], units: Int) -> Text {
  hours("2026-03", "2026-05", actuals, monthly_units(units, "2026-05", "2026-06"))
}

pub const short_april = may_hours([("2026-04", 120)], 240)

// Lists Support in an update too, with these fields.
pub fn with_support(change: Str, fields: Str) -> Text {
  change.replace(`"progress": [`, "\"progress\": [\{\"promise\": \"Support\", {fields}}, ")
}

pub const overrun =
  update("Overrun", "2026-03", "2026-04", "Build", monthly_units(200, "2026-04", "2026-09"))

pub const march =
  `{"closed_through": "2026-03", "update": {"name": "March", "month": "2026-04", "progress": []}}`

pub const extra = `{"closed_through": "2026-03", "booked_as": "forward_spread", "modification": {`
  + `"name": "Extra", "month": "2026-04", "price_change": 18000.00}}`

pub const uplift = `{"closed_through": "2026-06", "modification": {`
  + `"name": "Uplift", "month": "2026-07", "price_change": 24000.00}}`

// The usual policy makes this a separate contract.
pub const phase_2 = `{"closed_through": "2026-07", "modification": {`
  + `"name": "Phase 2", "month": "2026-08", "price_change": 30000.00, "add": [`
  + `{"name": "Migration", "kind": "single_obligation", "standalone_price": 30000.00,`
  + ` "deliveries": [{"month": "2026-08", "through": "2026-10", "units": 100}]}]}}`

// This too is a separate contract.
pub const training = `{"closed_through": "2026-01", "modification": {`
  + `"name": "Training", "month": "2026-02", "price_change": 10000.00, "add": [`
  + `{"name": "Training", "kind": "distinct_units", "standalone_price": 10000.00,`
  + ` "deliveries": [{"month": "2026-02", "units": 1}]}]}}`

pub fn amending(change: Str, contract: Str) -> Text {
  change.replace(`"closed_through"`, "\"amends\": \"{contract}\", \"closed_through\"")
}

pub fn slip(last: Str) -> Text {
  update("Slip", "2026-09", "2026-10", "Seats", monthly_units(1, "2026-11", last))
}

pub fn booked(change: Str, word: Str) -> Text {
  change.replace(`"closed_through"`, "\"booked_as\": \"{word}\", \"closed_through\"")
}

pub fn erp_case(changes: [Text]) -> Text {
  `{"contract": ` + terms + `, "changes": [` + changes.join(", ") + "]}"
}
