// Tests a receiver's slow recovery from a strong reflection, through `locate`.

import random
import ./bench { Cable, Display, Instrument, Joint }
import ./draws { draw_between }
import ./fixtures { quick, sound, wet_from, with_joint }
import ./reports { is_about, is_at, report_on }
import ./verdict { Verdict }

// These recover at 22 dB per km from a pulse of 300 ns, and at 11 from one of 1000 ns.
const recovering = Instrument { ..quick, slow_share: 0.0001, slow_m: 100.0 }
const slower = Instrument { ..quick, pulse_m: 102.1, slow_share: 0.001, slow_m: 200.0 }

fn cut_at(length_m: F64, reflectance_db: F64 = -14.0, cable: Cable = sound) -> Cable {
  Cable { ..cable, length_m, end_reflectance_db: reflectance_db }
}

// Returns the sound cable with another connector at 10 km, and other fiber from there on.
fn behind_connector(reflectance_db: F64, db_per_km: F64) -> Cable {
  var cable = sound
  cable.joints[1] = Joint { ..cable.joints[1], reflectance_db, then_db_per_km: db_per_km }
  cable
}

test "a cut that reflects strongly is a break, though the receiver recovers slowly" {
  (reflectance_db, instrument) = each(
    (-14.0, recovering),
    (-25.0, recovering),
    (-14.0, Instrument { ..recovering, saturation_db: 8.0 }),
    (-14.0, slower),
    (-25.0, slower),
  )

  found = report_on(cut_at(23_000.0, reflectance_db), sound, instrument, each(1..=3))
  expect found.is_broken_at(23_000.0) and found.last().change == :new
  expect is_about(found.summary.total_loss_mdb, 5.3, 0.3) and found.summary.cable.trend == :same
}

test "an open far connector is the cable's end" {
  (open, seed) = (cut_at(30_000.0), each(1..=3))
  found = report_on(open, open, recovering, seed)
  expect found.summary.verdict == :same_end and is_at(found.last().event, 30_000.0)
  expect is_about(found.summary.total_loss_mdb, 6.8, 0.3) and found.flagged().is_empty()
  expect report_on(open, none, recovering, seed).summary.verdict == :uncompared_end
}

test "an unplugged connector is a break" {
  found = report_on(cut_at(10_000.0), sound, recovering, each(1..=3))
  expect found.is_broken_at(10_000.0) and is_about(found.summary.total_loss_mdb, 2.1, 0.3)
}

test "a cable whose cut has been repaired is longer" {
  repaired = with_joint(sound, Joint { at_m: 23_000.0, loss_db: 0.1 })
  found = report_on(repaired, cut_at(23_000.0), recovering, each(1..=3))
  expect found.summary.verdict == :longer and is_about(found.summary.total_loss_mdb, 6.9, 0.3)
}

test "a cut behind wet fiber is a break, with a recovery behind it" {
  found = report_on(cut_at(23_000.0, cable: wet_from(21_000.0, 3.0)), sound, slower, each(1..=3))
  expect found.is_broken_at(23_000.0) and found.last().event.distance_error_mm <= 200_000
  expect found.summary.cable.trend == :worse and 4500 <= found.summary.cable.added_mdb <= 5900
}

test "a fade that's too bright or too gentle for a recovery is flagged, and is no break" {
  (reflectance_db, db_per_km, pulse_m) = each((-50.0, 10.0, 30.63), (-30.0, 3.0, 102.1))
  found = report_on(
    behind_connector(reflectance_db, db_per_km),
    behind_connector(reflectance_db, 0.2),
    Instrument { ..recovering, pulse_m },
    each(1..=3),
  )
  expect found.summary.verdict == :out_of_range and not found.flagged().is_empty()
}

test "steep fiber with a cut in it is no recovery" {
  cut = cut_at(10_500.0, -45.0, behind_connector(-20.0, 10.0))
  expect report_on(cut, behind_connector(-20.0, 0.2), recovering, each(1..=3))
    .is_broken_at(10_500.0)
}

test "a weaker trace that fades in known steep fiber behind a reflection flags nothing" {
  cable = wet_from(10_800.0, 0.2, behind_connector(-20.0, 10.0))
  (weak, strong) =
    (Instrument { ..recovering, noise_db: -12.0 }, Instrument { ..recovering, noise_db: -30.0 })
  found = report_on(cable, cable, weak, each(1..=3), strong)
  expect found.summary.verdict == :out_of_range and found.flagged().is_empty()
}

// Returns an instrument that recovers at 5.5 to 70 dB per km, and may saturate. Its floor is 6 to
// 16 dB below `level_db`.
fn draw_receiver(edit rng: random.Rng, level_db: F64) -> Instrument {
  pulse_m = draw_between(edit rng, 20.0, 300.0)
  display = Display.all[rng.below(Display.all.size)]
  Instrument {
    range_m: 24_000.0,
    sample_m: max(pulse_m / draw_between(edit rng, 5.0, 16.0), 4.0),
    pulse_m,
    noise_db: level_db - 10.0 * rng.float() - if display == :offset { 15.5 } else { 10.5 },
    saturation_db: if rng.chance(0.6) { 30.0 } else { 4.0 + 8.0 * rng.float() },
    tail: 0.02 + 0.2 * rng.float(),
    slow_share: draw_between(edit rng, 0.00001, 0.007),
    slow_m: draw_between(edit rng, 31.0, 395.0),
    display,
  }
}

const shorter = cut_at(16_000.0, -45.0)

test "any cut is a break, however strongly it reflects, if the receiver recovers fast enough" (
  seed: u32,
) {
  set_time_limit(120s)
  var rng = random.new(seed)
  instrument = draw_receiver(edit rng, -4.0)
  cut_m = draw_between(edit rng, 8.0 * instrument.pulse_m + 500.0, 14_000.0)
  cut = cut_at(cut_m, -35.0 + 30.0 * rng.float())
  expect report_on(cut, shorter, instrument, seed).is_broken_at(cut_m)
}

fn expect_an_end_and_its_repair(seed: Int) {
  var rng = random.new(seed)
  (now, before) = (draw_receiver(edit rng, -4.0), draw_receiver(edit rng, -4.0))
  cut = cut_at(11_500.0 + 2000.0 * rng.float(), -35.0 + 30.0 * rng.float())
  found = report_on(cut, cut, now, seed, before)
  expect found.summary.verdict == :same_end and found.last().change == :same

  // A weaker end's own backscatter could take its recovery over a hundredth.
  repaired = cut_at(shorter.length_m, -35.0)
  expect report_on(repaired, cut, now, seed, before).summary.verdict == :longer
}

test "an end with a recovery is where it was, or is passed once it's repaired" (seed: u32) {
  set_time_limit(120s)
  expect_an_end_and_its_repair(seed)
}

test "an end is where it was, even if the receiver's tail runs far into its recovery" {
  expect_an_end_and_its_repair(1856)
}

test "a weak end's recovery counts, if it holds just under a hundredth of its light" {
  var rng = random.new(3_298_068_705)
  found = report_on(shorter, none, draw_receiver(edit rng, -4.0), 3_298_068_705)
  expect found.summary.verdict == :uncompared_end
}

test "steep fiber that the baseline shows is no recovery, though its connector has got worse" {
  cable = cut_at(11_200.0, -45.0, behind_connector(-25.0, 10.0))
  var dirty = copy cable
  dirty.joints[1] = Joint { ..cable.joints[1], loss_db: 2.4, reflectance_db: -20.0 }
  (weak, strong) =
    (Instrument { ..recovering, noise_db: -15.0 }, Instrument { ..recovering, noise_db: -30.0 })
  found = report_on(dirty, cable, weak, each(1..=3), strong)
  expect found.summary.verdict == :out_of_range and not found.flagged().is_empty()
}

test "a baseline didn't end where it faded in steep fiber that the retest sees through" {
  cable = wet_from(11_300.0, 0.2, behind_connector(-20.0, 10.0))
  (weak, strong) =
    (Instrument { ..recovering, noise_db: -13.0 }, Instrument { ..recovering, noise_db: -30.0 })
  found = report_on(cable, cable, strong, each(1..=3), weak)
  expect found.summary.verdict == :uncompared_end and found.flagged().is_empty()
}

test "a cut in a stretch that the baseline gave up flags nothing" {
  cable = behind_connector(-20.0, 10.0)
  found = report_on(cut_at(10_500.0, -45.0, cable), cable, recovering, each(1..=3))
  expect found.summary.verdict == :uncompared_end and found.flagged().is_empty()
}

test "no trace that fades in steep fiber ends there, if the other shows that fiber" (seed: u32) {
  set_time_limit(120s)
  var rng = random.new(seed)
  db_per_km = draw_between(edit rng, 6.0, 15.0)
  steep = behind_connector(-28.0 + 12.0 * rng.float(), db_per_km)
  at_m = 10_000.0 + 1000.0 * (12.0 + 3.0 * rng.float()) / db_per_km
  cable = if rng.chance(0.5) {
    cut_at(at_m, -45.0, steep)
  } else {
    cut_at(14_000.0, -45.0, wet_from(at_m, 0.2, steep))
  }

  drawn = draw_receiver(edit rng, -21.0)
  pulse_m = min(drawn.pulse_m, 500.0 / db_per_km)
  strong = Instrument {
    ..drawn,
    pulse_m,
    sample_m: pulse_m / 5.0,
    slow_share: drawn.slow_share / 100.0,
    slow_m: min(drawn.slow_m, 100.0),
  }

  weak = Instrument { ..strong, noise_db: -11.0 - 5.0 * rng.float(), display: :magnitude }
  var worn = copy cable
  worn.joints[1].loss_db += 1.0 + 2.0 * rng.float()
  same = report_on(cable, cable, weak, seed, strong)
  expect same.summary.verdict == :out_of_range and same.flagged().is_empty()
  expect report_on(worn, cable, weak, seed, strong).summary.verdict == :out_of_range
  expect report_on(cable, cable, strong, seed, weak).summary.verdict == :uncompared_end
}

test "a cut is a break, though its recovery is still bright at the old end" {
  found = report_on(cut_at(29_700.0), sound, Instrument { ..slower, pulse_m: 30.63 }, each(1..=3))
  expect found.is_broken_at(29_700.0) and found.last().change == :new
}

test "a repaired cable is longer, though its cut's recovery was still bright at the far end" {
  expect report_on(sound, cut_at(29_000.0), slower, each(1..=3)).summary.verdict == :longer
}

test "a cut under a bright recovery is a break, in wet fiber that was one baseline event" {
  cable = wet_from(23_500.0, 0.2, wet_from(21_000.0, 3.0))
  instrument = Instrument { ..slower, noise_db: -24.0, slow_share: 0.002, slow_m: 350.0 }
  found = report_on(cut_at(23_000.0, cable: cable), cable, instrument, each(1..=3))
  expect found.is_broken_at(23_000.0) and found.last().change == :new
}

// Returns an instrument whose recovery from -14 dB begins under 3 dB above the backscatter.
fn draw_dim_receiver(edit rng: random.Rng) -> Instrument {
  drawn = draw_receiver(edit rng, -4.0)
  Instrument { ..drawn, slow_share: min(drawn.slow_share, drawn.slow_m / 130_000.0) }
}

test "a recovery that could hide no fiber hides no cut near the old end, and no repair" (
  seed: u32,
) {
  set_time_limit(120s)
  var rng = random.new(seed)
  instrument = draw_dim_receiver(edit rng)
  cut_m = shorter.length_m - instrument.pulse_m * draw_between(edit rng, 5.0, 15.0)
  expect report_on(cut_at(cut_m), shorter, instrument, seed).is_broken_at(cut_m)
  expect report_on(shorter, cut_at(cut_m), instrument, seed).summary.verdict == :longer
}

fn expect_no_break_at_a_crack(seed: Int) {
  var rng = random.new(seed)
  instrument = draw_receiver(edit rng, -4.0)
  at_m = shorter.length_m - instrument.pulse_m * draw_between(edit rng, 0.5, 15.0)
  crack = Joint { at_m, loss_db: rng.float(), reflectance_db: -30.0 + 20.0 * rng.float() }
  cable = Cable { ..shorter, end_reflectance_db: each(none, -45.0) }
  expect report_on(with_joint(cable, crack), cable, instrument, seed).summary.verdict != :broken
}

test "a sound end under any recovery is no break" (seed: u32) {
  set_time_limit(120s)
  expect_no_break_at_a_crack(seed)
}

test "a sound end is no break, even if a crack's recovery curves all the way to it" {
  expect_no_break_at_a_crack(1_985_814_701)
}

test "a spike that's only a sample long isn't taken to be clipped" {
  coarse = Instrument { ..quick, pulse_m: 10.21, sample_m: each(5.5, 8.0, 10.0) }
  found =
    report_on(behind_connector(-38.0, 10.0), behind_connector(-38.0, 0.2), coarse, each(1..=3))
  expect found.summary.verdict == :out_of_range and not found.flagged().is_empty()
}

test "a receiver that's slow altogether blurs a sound end under its tail, which is no break" {
  crack = Joint { at_m: each(29_760.0, 29_800.0, 29_840.0), loss_db: 0.15, reflectance_db: -21.0 }
  cable = with_joint(Cable { ..sound, end_reflectance_db: none }, crack)
  sharp = Instrument { ..quick, pulse_m: 10.21, noise_db: -18.0 }
  slow = Instrument { ..sharp, tail: 2.0, saturation_db: 5.0, smoothing: 0.8 }
  expect report_on(cable, cable, slow, each(1..=4), sharp).summary.verdict != :broken
}

test "a break's error reaches a cut whose spike is clipped together with a connector's" {
  cut = cut_at(10_080.0, -20.0, behind_connector(-30.0, 0.2))
  found = report_on(cut, sound, Instrument { ..slower, saturation_db: 5.0 }, each(1..=3))
  expect found.is_broken_at(10_080.0)
}

test "a fade that misses any part of the rule on recoveries is flagged, and is never a break" (
  seed: u32,
) {
  set_time_limit(120s)
  var rng = random.new(seed)
  pulse_m = draw_between(edit rng, 10.0, 60.0)
  instrument = Instrument {
    ..quick,
    range_m: 24_000.0,
    pulse_m,
    sample_m: max(pulse_m / draw_between(edit rng, 1.0, 12.0), 4.0),
    slow_share: draw_between(edit rng, 0.000001, 0.0001),
    slow_m: draw_between(edit rng, 31.0, 395.0),
  }

  // Fiber of 10 dB per km holds a hundredth of the light of a reflection of -28.5 dB.
  (strong, steep) = (-25.0 + 10.0 * rng.float(), draw_between(edit rng, 6.0, 10.0))
  joint = Joint {
    at_m: 10_000.0 + (3000.0 + 2000.0 * rng.float()) / steep,
    loss_db: 0.3 + rng.float(),
  }

  cable = match each(0..4) {
    0 => behind_connector(-31.0 - 15.0 * rng.float(), steep)
    1 => behind_connector(strong, draw_between(edit rng, 1.5, 4.5))
    2 => with_joint(behind_connector(strong, steep), joint)
    else => with_joint(behind_connector(strong, steep), Joint {
      ..joint,
      loss_db: 0.0,
      reflectance_db: -50.0,
    })
  }

  found = report_on(cable, behind_connector(-50.0, 0.2), instrument, seed)
  expect found.summary.verdict == :out_of_range and not found.flagged().is_empty()
}

test "a cut is out of range and new if its recovery could hide the old end, and else broken" {
  (length_m, verdict) = each((29_800.0, Verdict.out_of_range), (28_000.0, :broken))
  instrument = Instrument { ..quick, slow_share: 0.005, slow_m: 300.0 }
  found = report_on(cut_at(length_m, -10.0), sound, instrument, each(1..=3))
  expect found.summary.verdict == verdict
  expect is_at(found.last().event, length_m) and found.last().change == :new
}

test "a cut is out of range and new if its afterglow is too slow, or the trace stops in it" {
  (slow_m, range_m, verdict) = each(
    (350.0, 40_000.0, Verdict.broken),
    (600.0, 40_000.0, :out_of_range),
    (350.0, 23_800.0, :out_of_range),
  )

  before = Instrument { ..quick, slow_share: 0.001, slow_m }
  found = report_on(cut_at(23_000.0), sound, Instrument { ..before, range_m }, each(1..=3), before)
  expect found.summary.verdict == verdict and is_about(found.summary.total_loss_mdb, 5.3, 0.3)
  expect is_at(found.last().event, 23_000.0) and found.last().change == :new
}

test "new steep damage right behind a strong reflection passes for a cut" {
  found = report_on(behind_connector(-20.0, 10.0), behind_connector(-20.0, 0.2), quick, each(1..=3))
  expect found.is_broken_at(10_000.0) and found.last().change == :worse
  expect is_about(found.summary.total_loss_mdb, 2.1, 0.3)
}
