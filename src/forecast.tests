// Its first section loses a millionth of the light that enters it, as no survey's could.
pub fn with_leak(take forecaster: Forecaster) -> Forecaster {
  forecaster.columns[0].light_share[3] -= 1e-6
  forecaster
}
