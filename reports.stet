// The calls that report on an array's values. Each covers the positions in `within`, or the whole
// array if that's left out.
part of guardbits

// The least selected value, or none if nothing is selected.
pub fn PackedInts.least(self, within: read Selection? = none) -> Int? {
  require within is none or within?.size == @size

  @report_on(within, selected => @extreme_of(selected, :least))
}

// The greatest selected value, or none if nothing is selected.
pub fn PackedInts.greatest(self, within: read Selection? = none) -> Int? {
  require within is none or within?.size == @size

  @report_on(within, selected => @extreme_of(selected, :greatest))
}

inline fn PackedInts.report_on<Report: Owned>(
  self,
  within: read Selection?,
  report: fn(Selection) -> Report,
) -> Report {
  if within is some(selected) {
    report(selected)
  } else {
    report(Selection.of(@size, []).complement())
  }
}
