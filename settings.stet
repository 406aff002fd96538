// What the daemon may tune. All are in thousandths of a dB.

pub data Settings {
  // A step with no reflection is reported if it's at least this large, and clear of the noise.
  min_loss_mdb: Int = 50,
  // The fiber's backscatter for a pulse of 1 ns, from its data sheet. Only reflectances use it.
  backscatter_mdb: Int = -81_000,
}
