// What the daemon may tune. Levels are in thousandths of a dB, and every threshold is positive.

pub data Settings {
  // A step with no reflection is reported if it's at least this large, and clear of the noise.
  // Anything over 1 dB counts as 1 dB, since such losses decide whether lost light is a break.
  min_loss_mdb: Int = 50,
  // A row's or a section's loss has changed if it differs from the baseline's by this much, and by
  // more than the noise.
  min_change_mdb: Int = 100,
  // The fiber's backscatter for a pulse of 1 ns, from its data sheet. It's negative, and no lower
  // than -200 dB. Only reflectances use it.
  backscatter_mdb: Int = -81_000,
  // The cable as a whole has changed if its loss differs by this much, and by more than the noise.
  min_cable_change_mdb: Int = 500,
  // The same, for a reflectance.
  min_reflectance_change_mdb: Int = 5000,
  // Both traces have the same reference level, so a loss ahead of the first fiber can be measured.
  has_same_reference: Bool = false,
}

pub fn Settings.are_valid(self) -> Bool {
  @min_loss_mdb > 0
    and @min_change_mdb > 0
    and @min_cable_change_mdb > 0
    and @min_reflectance_change_mdb > 0
    and -200_000 <= @backscatter_mdb < 0
}

// Returns the settings as they take effect.
pub fn Settings.limited(self) -> Settings {
  Settings { ..self, min_loss_mdb: min(@min_loss_mdb, 1000) }
}

// Returns the smallest step that's looked for. One that's too slight to report still has to be cut
// out of the fiber, or it would spoil the lines that everything else is measured by.
pub fn Settings.min_step_mdb(self) -> Int { min(@min_loss_mdb, 50) }
