//! How long a track takes shouldn't depend on what's in it, how many marks it has or its start.
//! Nor should a slip make the marks much slower to fit.

use std::time::{Duration, Instant};
use stet_lockstep::{Alignment, Mark, Resampler, Setup};

const FRAMES: usize = 100_000;

fn tone(level: f32) -> Vec<f32> {
    (0..FRAMES).map(|frame| level * (0.3 * frame as f32).sin()).collect()
}

fn steady() -> Alignment {
    let marks = [Mark { first: 0, second: 0 }, Mark { first: 48_000_000, second: 44_102_205 }];
    Alignment::new(&marks, &Setup::with_defaults(48_000, 44_100)).unwrap()
}

fn assert_usual_speed(alignment: &Alignment, track: &[f32], name: &str) {
    assert_usual_speed_with(|| Resampler::new(alignment).unwrap(), track, name);
}

/// Checks that making a handle and playing a track takes under 4 times as long as for a loud tone
/// on a steady clock. The two take turns, and the best time of each counts, so that a busy machine
/// doesn't matter.
fn assert_usual_speed_with(make_handle: impl Fn() -> Resampler, track: &[f32], name: &str) {
    let time = |make_handle: &dyn Fn() -> Resampler, track: &[f32]| {
        let start = Instant::now();
        chorus::play(make_handle(), track.chunks(4096), |_| {}).unwrap();
        start.elapsed()
    };

    let (steady, loud) = (steady(), tone(1.0));
    let (mut usual, mut taken) = (Duration::MAX, Duration::MAX);
    for _ in 0..9 {
        usual = usual.min(time(&|| Resampler::new(&steady).unwrap(), &loud));
        taken = taken.min(time(&make_handle, track));
    }
    assert!(taken < 4 * usual, "{name} took {taken:?}, and a loud tone {usual:?}");
}

#[test]
fn silence_that_has_been_through_a_high_pass_filter_is_no_slower() {
    // The filter's answer to a click dies away until rounding holds it at about 1e-43.
    let tail = std::iter::successors(Some(0.5_f32), |sample| Some(0.995 * sample));
    let track: Vec<_> = tail.skip(FRAMES).take(FRAMES).collect();
    assert!(track.iter().all(|sample| sample.is_subnormal()));
    assert_usual_speed(&steady(), &track, "the silence");
}

#[test]
fn a_tone_is_no_slower_at_any_level() {
    for power in (-44..=30).step_by(2) {
        let track = tone(10_f64.powi(power) as f32);
        assert_usual_speed(&steady(), &track, &format!("a tone at 1e{power}"));
    }
}

#[test]
fn a_timeline_that_bends_at_many_marks_is_no_slower() {
    // These are all within the track, and every other one is a frame late.
    let marks: Vec<_> =
        (0..300).map(|i| Mark { first: 320 * i, second: 294 * i + i % 2 }).collect();
    let setup = Setup { wander_ppm: 1000, ..Setup::with_defaults(48_000, 44_100) };
    let alignment = Alignment::new(&marks, &setup).unwrap();
    assert!(alignment.drift_ppm_at(160).unwrap() - alignment.drift_ppm_at(480).unwrap() > 999.0);
    assert_usual_speed(&alignment, &tone(1.0), "a tone with 300 marks");
}

#[test]
fn a_late_start_is_no_slower() {
    let alignment = steady();
    for start in [0, 3 * 3600 * 48_000, 1 << 40] {
        let make_handle = || Resampler::starting_at(&alignment, start).unwrap();
        assert_usual_speed_with(make_handle, &tone(1.0), &format!("a start at {start}"));
    }
}

#[test]
fn finding_a_slip_among_many_marks_costs_only_a_few_fits() {
    // Each moment is marked twice. In this order, the slip is the last mark to be compared.
    let good: Vec<_> = (0..300)
        .rev()
        .map(|i| Mark { first: 960_000 * (i / 2) + i % 2, second: 882_000 * (i / 2) })
        .collect();
    let mut slipped = good.clone();
    slipped[299].second += 8820;

    let time = |marks: &[Mark], set_aside| {
        let start = Instant::now();
        let alignment = Alignment::new(marks, &Setup::with_defaults(48_000, 44_100)).unwrap();
        assert_eq!(alignment.set_aside().unwrap(), set_aside);
        start.elapsed()
    };

    let (mut usual, mut taken) = (Duration::MAX, Duration::MAX);
    for _ in 0..9 {
        usual = usual.min(time(&good, None));
        taken = taken.min(time(&slipped, Some(299)));
    }

    // Comparing every pair again for each mark would take some 200 times as long.
    assert!(taken < 30 * usual, "it took {taken:?} with a slip, and {usual:?} without");
}
