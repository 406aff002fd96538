// What the daemon may tune. All are in thousandths of a dB.

pub data Settings {
  // A step with no reflection is reported if it's at least this large, and clear of the noise.
  min_loss_mdb: Int = 50,
  // A loss has changed if it differs from the baseline's by this much, and by more than the noise.
  min_change_mdb: Int = 100,
  // The fiber's backscatter for a pulse of 1 ns, from its data sheet. Only reflectances use it.
  backscatter_mdb: Int = -81_000,
}
