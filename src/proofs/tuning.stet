// Why notes that are in tune with each other have only their own tuning as a peak of agreement.
part of tuning

spec fn cents_off(measured: Int, reference: Int) -> Int {
  (measured - reference + 50).floor_mod(100) - 50
}

spec fn exact_support(witness: Witness, reference: Int) -> Int {
  measured = witness.pitch
  note = (measured - reference + 50).floor_div(100)
  weight = if open_strings.has(note) { open_string_weight } else { 1 }
  witness.frames * weight * max(max_support_cents - cents_off(measured, reference).abs(), 0)
}

spec fn exact_agreement(all: [Witness], reference: Int) -> Int {
  all.sum(witness => exact_support(witness, reference))
}

spec fn peaks_at(all: [Witness], reference: Int) -> Bool {
  here = exact_agreement(all, reference)
  here > 0
    and here >= exact_agreement(all, reference - 1)
    and here >= exact_agreement(all, reference + 1)
}

proof fn own_tuning_peaks(all: [Witness], fiddle: Int) {
  require are_in_tune(pitches_of(all), fiddle)

  claim if not all.is_empty() { peaks_at(all, fiddle) }
}

// Any other reference has no support, or has more a cent nearer to the notes.
proof fn no_other_peak(all: [Witness], fiddle: Int, reference: Int) {
  require are_in_tune(pitches_of(all), fiddle)

  claim if peaks_at(all, reference) { are_in_tune(pitches_of(all), reference) }

  off = cents_off(fiddle, reference)
  if off != 0 {
    nearer_is_better(all, fiddle, reference, reference + off.sign())
  }
}

proof fn nearer_is_better(all: [Witness], fiddle: Int, reference: Int, nearer: Int) {
  require are_in_tune(pitches_of(all), fiddle)
  require cents_off(fiddle, reference) != 0
  require nearer == reference + cents_off(fiddle, reference).sign()

  claim exact_agreement(all, reference) == 0 and exact_agreement(all, nearer) >= 0
    or exact_agreement(all, nearer) > exact_agreement(all, reference)

  if not all.is_empty() {
    nearer_is_better(all[..all.size - 1], fiddle, reference, nearer)
  }
}
