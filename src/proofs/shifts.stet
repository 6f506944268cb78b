part of shifts

proof fn table_undoes_delay(
  constant: DispersionConstant,
  band: Band,
  channel: Int,
  dm: Dm,
  downsample: Downsample,
) {
  require 0 <= channel < band.channels

  spec shift = table_shift(constant, band, channel, dm, downsample)
  claim undoes_delay(constant, band, channel, dm, downsample, shift)
}
