// Short ways to write test data.
import time { YearMonth }

// Month 1 is January 2026.
pub fn month(number: Int) -> YearMonth {
  YearMonth { year: 2026, month: 1 }.plus_months(number - 1) else panic("it's a real month")
}
