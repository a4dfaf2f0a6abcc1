// A lemma about closing months.
part of schedule

proof fn closing_splits_no_month(lines: [Line], last: YearMonth, month: YearMonth) {
  spec closing = in_month(lines.filter(line => is_closed(line.month, last)), month)
  spec staying = in_month(lines.filter(line => not is_closed(line.month, last)), month)

  claim closing == if is_closed(month, last) { in_month(lines, month) } else { [] }
  claim staying == if is_closed(month, last) { [] } else { in_month(lines, month) }
}
