// A lemma for the loop that chooses covers.
part of withholding

// A row that's shown has either none or enough of each kind, so withholding it exposes nothing new.
proof fn cover_ends_an_exposure(
  shown: [Sample?],
  at: Int,
  total: Sample,
  figure: Figure,
  exposed: Basis,
  least: MinSample,
) {
  require 0 <= at < shown.size
    and shown[at] is some(cover)
    and cover.supports(figure, least)
    and cover.count(exposed) > 0
  require figure.rests_on(exposed) and is_few(true_remainder(shown, total, exposed), least)
  require if exposed == :everyone { not is_few(true_remainder(shown, total, :changed), least) }
  require true_remainder(shown, total, :winners) >= 0,
    true_remainder(shown, total, :losers) >= 0,
    true_remainder(shown, total, :unchanged) >= 0
  claim exposures_left(shown.with_item_at(at, none), total, figure, least)
    < exposures_left(shown, total, figure, least)
}

// For the same reason, any other row can be withheld once nothing is exposed.
proof fn withholding_more_exposes_nothing(
  shown: [Sample?],
  at: Int,
  total: Sample,
  least: MinSample,
) {
  require 0 <= at < shown.size and if shown[at] is some(row) { row.supports(:cost, least) }
  require true_remainder(shown, total, :winners) >= 0,
    true_remainder(shown, total, :losers) >= 0,
    true_remainder(shown, total, :unchanged) >= 0
  claim exposures_left(shown.with_item_at(at, none), total, :cost, least)
    <= exposures_left(shown, total, :cost, least)
}
