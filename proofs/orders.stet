part of levels

// Lemmas that what the Leq is worked out from doesn't depend on the reports' order.

proof fn same_edges(reports: [Histogram], shuffled: [Histogram]) {
  require is_permutation(shuffled, reports)
  claim quietest_edge(shuffled) == quietest_edge(reports)
  claim loudest_edge(shuffled, :lower) == loudest_edge(reports, :lower)
  claim loudest_edge(shuffled, :upper) == loudest_edge(reports, :upper)
}

proof fn same_exposure(
  reports: [Histogram],
  shuffled: [Histogram],
  top: Reach,
  units: UnitsPerDecibel,
  side: Side,
) {
  require is_permutation(shuffled, reports)
  require are_up_to(reports, side, top), all_seconds(reports) <= u64.max_value()
  claim exposure_of(shuffled, top, units, side) == exposure_of(reports, top, units, side)

  // Only each second's energy is rounded, so this is an exact sum.
  permutation_sum(shuffled, reports, report => report.energy(top, units, side))
}
