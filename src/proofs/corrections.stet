// Lemmas about whose corrections are in a list.
part of corrections

pub proof fn none_corrected(corrections: [Correction], lines: [Line], name: Str) {
  require corrections.all(each => each.promise != name)
  claim are_corrections(corrections, [], lines, name)
}

proof fn corrections_stay_apart(earlier: [Correction], new: [Correction], name: Str) {
  require earlier.all(each => each.promise != name), new.all(each => each.promise == name)
  claim every month: YearMonth {
    units_now(earlier, name, month) == 0 and gained_in(earlier, name, month) == 0
  }

  claim every other: Text {
    every month: YearMonth {
      if other != name {
        units_now(new, other, month) == 0 and gained_in(new, other, month) == 0
      }
    }
  }
}
