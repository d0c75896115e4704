//! Generated tones and clicks, through the built library.

use chorus::field::{clicks, mark, ClickFinder, Recorder};
use std::f64::consts::TAU;
use stet_lockstep::{Alignment, Setup};

const RATES: [(i64, i64); 9] = [
    (48_000, 44_100),
    (44_100, 48_000),
    (48_000, 48_000),
    (96_000, 44_100),
    (44_100, 96_000),
    (8000, 384_000),
    (384_000, 8000),
    (1000, 1_000_000),
    (1_000_000, 1000),
];

const USUAL_RATES: [i64; 12] = [
    8000, 11_025, 16_000, 22_050, 32_000, 44_100, 48_000, 88_200, 96_000, 176_400, 192_000, 384_000,
];

fn recorders(first_rate: i64, second_rate: i64) -> (Recorder, Recorder) {
    (Recorder::steady(first_rate, -20.0, 0.0), Recorder::steady(second_rate, 61.3, -0.0123))
}

fn align(first: Recorder, second: Recorder, times: &[f64]) -> Alignment {
    let marks: Vec<_> = times.iter().map(|&time| mark(first, second, time)).collect();
    Alignment::new(&marks, &Setup::with_defaults(first.rate, second.rate)).unwrap()
}

fn convert(alignment: &Alignment, chunks: impl Iterator<Item = impl AsRef<[f32]>>) -> Vec<f32> {
    let mut out = Vec::new();
    chorus::convert(alignment, chunks, |chunk| out.extend(chunk)).unwrap();
    out
}

/// Converts a tone, and returns how far the result is from `gain` times the ideal one, in decibels
/// of the tone's power. That counts noise, aliases, images, and errors in level and timing.
fn tone_error_db(first: Recorder, second: Recorder, hertz: f64, gain: f64) -> f64 {
    let times = [1.0, 100.0];
    let alignment = align(first, second, &times);
    let tone = |time: f64| (TAU * hertz * time).sin();
    let seconds = 1500.0 / first.rate.min(second.rate) as f64;
    let out = convert(&alignment, second.record(tone, seconds));

    // The ideal is timed by the line through the two marks, and not by asking the library.
    let [from, to] = times.map(|time| mark(first, second, time));
    let speed = (to.second - from.second) as f64 / (to.first - from.first) as f64;
    let position = |frame: usize| from.second as f64 + (frame as i64 - from.first) as f64 * speed;

    // The tone starts and stops abruptly, so its ends are left out.
    let middle = out.len() / 10..out.len() * 9 / 10;
    let error = |frame: usize| {
        let time = second.time_of(position(frame));
        (f64::from(out[frame]) - gain * tone(time)).powi(2)
    };
    10.0 * (middle.clone().map(error).sum::<f64>() / middle.len() as f64 / 0.5).log10()
}

#[test]
fn tones_in_the_passband_come_through_clean() {
    for (first, second) in RATES.map(|(first, second)| recorders(first, second)) {
        let nyquist = first.rate.min(second.rate) as f64 / 2.0;
        for hertz in (1..=20).map(|step| nyquist * 0.907 * f64::from(step) / 20.0) {
            let db = tone_error_db(first, second, hertz, 1.0);
            assert!(db < -115.0, "{hertz} Hz, {} to {}: {db} dB", second.rate, first.rate);
        }
    }
}

#[test]
fn tones_that_the_first_rate_cannot_hold_leave_no_alias() {
    for (first, second) in RATES.map(|(first, second)| recorders(first, second)) {
        if second.rate <= first.rate {
            continue;
        }

        // Most of the tones are just above the edge, where a filter is weakest.
        let (low, high) = (first.rate as f64 / 2.0, second.rate as f64 / 2.0);
        for hertz in (0..=30).map(|step| low * (high / low).powf((f64::from(step) / 30.0).powi(3)))
        {
            let db = tone_error_db(first, second, hertz, 0.0);
            assert!(db < -120.0, "{hertz} Hz, {} to {}: {db} dB", second.rate, first.rate);
        }
    }
}

#[test]
fn every_pair_of_the_usual_rates_sounds_clean() {
    for (first, second) in USUAL_RATES.iter().flat_map(|&a| USUAL_RATES.map(|b| recorders(a, b))) {
        let nyquist = first.rate.min(second.rate) as f64 / 2.0;
        for share in [0.4, 0.902, 0.9045, 0.907] {
            let db = tone_error_db(first, second, share * nyquist, 1.0);
            assert!(db < -115.0, "{share}, {} to {}: {db} dB", second.rate, first.rate);
        }
        if second.rate > first.rate {
            for hertz in [nyquist, 1.003 * nyquist, 0.499 * second.rate as f64] {
                let db = tone_error_db(first, second, hertz, 0.0);
                assert!(db < -120.0, "{hertz} Hz, {} to {}: {db} dB", second.rate, first.rate);
            }
        }
    }
}

#[test]
fn the_size_of_the_chunks_changes_no_bit() {
    for (first, second) in RATES.map(|(first, second)| recorders(first, second)) {
        let alignment = align(first, second, &[1.0, 3600.0]);
        let sweep = |time: f64| (9000.0 * time * time).sin();
        let track: Vec<f32> = second.record(sweep, 0.7).flatten().collect();
        let bits = |size| convert(&alignment, track.chunks(size)).into_iter().map(f32::to_bits);
        for size in [1, 7, 192, 4097] {
            assert!(bits(size).eq(bits(track.len())), "{size}, {} to {}", second.rate, first.rate);
        }
    }
}

#[test]
fn channels_that_share_an_alignment_can_be_converted_at_the_same_time() {
    let (first, second) = recorders(48_000, 44_100);
    let alignment = align(first, second, &[1.0, 3600.0]);
    let channel = |hertz: f64| convert(&alignment, second.record(|t| (TAU * hertz * t).sin(), 5.0));
    let tones = [440.0, 1000.0, 7000.0, 15_000.0];
    let together = std::thread::scope(|scope| {
        tones.map(|hertz| scope.spawn(move || channel(hertz))).map(|thread| thread.join().unwrap())
    });
    assert!(together == tones.map(channel));
}

#[test]
fn every_click_of_a_three_hour_take_lines_up() {
    let (first, second) = recorders(16_000, 22_050);
    let end = 3.0 * 3600.0;
    let alignment = align(first, second, &[30.0, 3630.0, 7230.0, end - 30.0]);
    let mut finder = ClickFinder::new(first, 60.0);
    let track = second.record(clicks(60.0), end);
    chorus::convert(&alignment, track, |chunk| finder.listen(chunk)).unwrap();

    let lags = finder.lags();
    assert_eq!(lags.len(), 180);
    assert!(lags.iter().all(|lag| lag.abs() < 1.0), "{lags:?}");
    assert!((finder.frames as f64 - first.frame_at(end)).abs() < 2.0);
}

#[test]
fn every_click_of_a_clock_that_warms_for_three_hours_lines_up() {
    let first = Recorder::steady(48_000, 0.0, 0.0);
    let second = Recorder { warming_ppm: 5.0 / 3.0, ..Recorder::steady(44_100, 50.0, 0.0) };
    let marks: Vec<_> = (0..9).map(|i| mark(first, second, 1350.0 * f64::from(i))).collect();
    assert_eq!(marks[8].second, 476_305_005);
    let setup = Setup { wander_ppm: 10, ..Setup::with_defaults(first.rate, second.rate) };
    let alignment = Alignment::new(&marks, &setup).unwrap();

    // Each click is midway between two marks, where the fit is furthest out.
    let mut finder = ClickFinder::new(first, 1350.0);
    let track = second.record(clicks(1350.0), 10_800.0);
    chorus::convert(&alignment, track, |chunk| finder.listen(chunk)).unwrap();

    let lags = finder.lags();
    assert_eq!(lags.len(), 8);
    assert!(lags.iter().all(|lag| lag.abs() < 0.0002 * 48_000.0), "{lags:?}");
    assert!(finder.frames.abs_diff(10_800 * 48_000) < 2);
}

#[test]
fn a_tone_is_clean_and_on_time_in_every_second_of_an_hour() {
    // Both clocks are at a whole frame every 200 s, so the marks are exact, and the ideal is what
    // the first recorder itself would have heard.
    let first = Recorder::steady(48_000, 0.0, 0.0);
    let second = Recorder::steady(44_100, 50.0, -200.0);
    let alignment = align(first, second, &[200.0, 1400.0, 2200.0, 3400.0]);
    let tone = |time: f64| (TAU * (19_937.0 * time).fract()).sin();

    // A whole number of hertz repeats every second.
    let ideal: Vec<_> = (0..48_000).map(|frame| tone(first.time_of(f64::from(frame)))).collect();
    let mut squared_errors = vec![0.0; 3602];
    let mut frame = 0;
    chorus::convert(&alignment, second.record(tone, 3601.0), |chunk| {
        for &sample in chunk {
            squared_errors[frame / 48_000] += (f64::from(sample) - ideal[frame % 48_000]).powi(2);
            frame += 1;
        }
    })
    .unwrap();

    assert!(frame.abs_diff(3601 * 48_000) < 2);
    for (at, sum) in squared_errors[..3600].iter().enumerate() {
        let db = 10.0 * (sum / 48_000.0 / 0.5).log10();
        assert!(db < -115.0, "{db} dB at {at} s");
    }
}
