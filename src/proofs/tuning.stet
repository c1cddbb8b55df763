// Why notes that are in tune with each other have only their own tuning as a peak of agreement.
part of tuning

spec fn cents_off(measured: Int, reference: Int) -> Int {
  (measured - reference + 50).floor_mod(100) - 50
}

spec fn exact_support(span: Span, reference: Int) -> Int {
  measured = span.pitch else return 0
  note = (measured - reference + 50).floor_div(100)
  weight = if open_strings.has(note) { open_string_weight } else { 1 }
  (span.end - span.start) * weight
    * max(max_support_cents - cents_off(measured, reference).abs(), 0)
}

spec fn exact_agreement(all: [Span], reference: Int) -> Int {
  all.sum(span => exact_support(span, reference))
}

spec fn peaks_at(all: [Span], reference: Int) -> Bool {
  here = exact_agreement(all, reference)
  here > 0
    and here >= exact_agreement(all, reference - 1)
    and here >= exact_agreement(all, reference + 1)
}

proof fn own_tuning_peaks(all: [Span], fiddle: Int) {
  require are_in_tune(all, fiddle)

  claim if any span in all { span.pitch is not none } { peaks_at(all, fiddle) }
}

// Any other reference has no support, or has more a cent nearer to the notes.
proof fn no_other_peak(all: [Span], fiddle: Int, reference: Int) {
  require are_in_tune(all, fiddle)

  claim if peaks_at(all, reference) { are_in_tune(all, reference) }

  off = cents_off(fiddle, reference)
  if off != 0 {
    nearer_is_better(all, fiddle, reference, reference + off.sign())
  }
}

proof fn nearer_is_better(all: [Span], fiddle: Int, reference: Int, nearer: Int) {
  require are_in_tune(all, fiddle)
  require cents_off(fiddle, reference) != 0
  require nearer == reference + cents_off(fiddle, reference).sign()

  claim exact_agreement(all, reference) == 0 and exact_agreement(all, nearer) >= 0
    or exact_agreement(all, nearer) > exact_agreement(all, reference)

  if not all.is_empty() {
    nearer_is_better(all[..all.size - 1], fiddle, reference, nearer)
  }
}
