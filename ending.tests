// Tests the last stretch of a trace, where it can't settle what it shows, through `locate`.

import random
import ./bench { Cable, Instrument, Joint }
import ./wear { Report, draw_between, is_about, is_at, quick, report_on, sound, with_joint }

const poor = Instrument { ..quick, noise_db: -12.0, tail: 1.0 }

// A pulse of 10,000 ns.
const long = Instrument { ..quick, pulse_m: 1021.0, sample_m: 100.0 }

fn still_ends(found: Report) -> Bool {
  found.summary.verdict is :same_end | :uncompared_end
    and is_at(found.last(), 30_000.0)
    and found.last().change is :same | :not_compared
}

test "a noisy baseline's tail isn't fiber beyond the end" {
  (now, before) = each((quick, poor), (long, Instrument { ..long, noise_db: -12.0, tail: 0.5 }))
  expect still_ends(report_on(sound, sound, now, each(1..=12), before))
}

test "but such a baseline still shows a cut" {
  cut = Cable { ..sound, length_m: 23_000.0 }
  expect report_on(cut, sound, quick, each(1..=4), poor).is_broken_at(23_000.0)
}
