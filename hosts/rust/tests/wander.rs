//! Tracks whose drift changes, through the built library.

use std::f64::consts::TAU;
use stet_lockstep::{Alignment, Mark, Resampler, Setup};

/// The drift turns by 907 ppm at 10 s, and again at 20 s.
fn zigzag() -> Alignment {
    let marks = [(0, 0), (480_000, 441_200), (960_000, 882_000), (1_440_000, 1_323_200)]
        .map(|(first, second)| Mark { first, second });
    let setup = Setup { wander_ppm: 1000, ..Setup::with_defaults(48_000, 44_100) };
    let alignment = Alignment::new(&marks, &setup).unwrap();
    assert_eq!(alignment.set_aside().unwrap(), None);
    alignment
}

fn tone(position: f64) -> f64 {
    (TAU * 19_000.0 * position / 44_100.0).sin()
}

const TONE_FRAMES: usize = 35 * 44_100;

fn convert_tone(alignment: &Alignment, chunk_size: usize) -> Vec<f32> {
    let track: Vec<_> = (0..TONE_FRAMES).map(|frame| tone(frame as f64) as f32).collect();
    let mut out = Vec::new();
    chorus::convert(alignment, track.chunks(chunk_size), |chunk| out.extend(chunk)).unwrap();
    out
}

#[test]
fn a_tone_is_clean_through_sharp_bends_and_ends_with_its_track() {
    let alignment = zigzag();
    let out = convert_tone(&alignment, TONE_FRAMES);
    let position = |frame: usize| alignment.second_position(frame as i64).unwrap();
    assert!(position(out.len() - 1) < TONE_FRAMES as f64);
    assert!(position(out.len()) >= TONE_FRAMES as f64);

    let error = |frame: usize| (f64::from(out[frame]) - tone(position(frame))).powi(2);
    for from in (48_000..34 * 48_000).step_by(4800) {
        let db = 10.0 * ((from..from + 4800).map(error).sum::<f64>() / 4800.0 / 0.5).log10();
        assert!(db < -115.0, "{db} dB at frame {from}");
    }
}

#[test]
fn the_size_of_the_chunks_changes_no_bit_at_a_bend() {
    let alignment = zigzag();
    let bits = |size| convert_tone(&alignment, size).into_iter().map(f32::to_bits);
    for size in [1, 4410] {
        assert!(bits(size).eq(bits(TONE_FRAMES)), "{size}");
    }
}

#[test]
fn a_start_at_or_near_a_bend_changes_no_bit() {
    let alignment = zigzag();
    let from_top = convert_tone(&alignment, TONE_FRAMES);
    for start in [479_999, 480_000, 480_001, 720_001, 1_440_000, from_top.len()] {
        let resampler = Resampler::starting_at(&alignment, start as i64).unwrap();
        let entry = resampler.entry().unwrap() as usize;
        let track: Vec<_> = (entry..TONE_FRAMES).map(|frame| tone(frame as f64) as f32).collect();
        let mut out = Vec::<f32>::new();
        chorus::play(resampler, track.chunks(4410), |chunk| out.extend(chunk)).unwrap();
        let expected = from_top[start..].iter().map(|sample| sample.to_bits());
        assert!(out.into_iter().map(f32::to_bits).eq(expected), "{start}");
    }
}
