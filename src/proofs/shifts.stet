// Lemmas that each shift is the nearest to its delay, and that none in a table is larger than the
// lowest channel's at the highest DM.
part of shifts

proof fn table_undoes_delay(
  constant: DispersionConstant,
  band: Band,
  channel: Int,
  dm: Dm,
  downsample: Downsample,
) {
  require 0 <= channel < band.channels

  spec shift = table_shift(constant, band, channel, dm, downsample)
  claim undoes_delay(constant, band, channel, dm, downsample, shift)
}

pub proof fn no_shift_is_larger(
  constant: DispersionConstant,
  band: Band,
  dm: Dm,
  highest_dm: Dm,
  downsample: Downsample,
) {
  require dm <= highest_dm

  spec largest = largest_table_shift(constant, band, highest_dm, downsample)
  claim every channel in 0..band.channels {
    table_shift(constant, band, channel, dm, downsample) <= largest
  } by {
    dispersion.lower_channels_lag_more(constant, band, channel, band.channels - 1)
  }
}
