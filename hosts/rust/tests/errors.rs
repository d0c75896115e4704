//! What the editor sees when it passes something wrong.

use stet_lockstep::stet::{Error, ErrorKind, Micros};
use stet_lockstep::{Alignment, BadChunk, BadMarks, Ends, Lengths, Mark, Resampler, Setup};

fn marks(pairs: &[(i64, i64)]) -> Vec<Mark> {
    pairs.iter().map(|&(first, second)| Mark { first, second }).collect()
}

#[test]
fn marks_that_cannot_be_told_apart_are_named() {
    let marks = marks(&[(0, 0), (48_000_000, 48_005_000), (96_000_000, 96_000_000)]);
    let error = Alignment::new(&marks, &Setup::with_defaults(48_000, 48_000)).unwrap_err();
    assert!(error.to_string().contains("indexes [0, 1, 2]"), "{error}");
    assert!(matches!(error, Error::Failed(BadMarks::Ambiguous(suspects)) if suspects == [0, 1, 2]));
}

#[test]
fn marks_that_do_not_cover_the_take_say_where_to_add_one() {
    let marks = marks(&[
        (480_000, 440_956),
        (960_000, 882_000),
        (1_440_000, 1_323_044),
        (172_320_000, 158_407_200),
    ]);
    let lengths = Some(Lengths { first: 3600 * 48_000, second: 3600 * 44_100 });
    let setup = Setup { lengths, ..Setup::with_defaults(48_000, 44_100) };
    let error = Alignment::new(&marks, &setup).unwrap_err();
    assert_eq!(
        error.to_string(),
        "the mark at index 3 was set aside, and the rest don't cover the take: \
         add one nearer the end"
    );
    assert!(matches!(
        error,
        Error::Failed(BadMarks::Uncovered { nearer: Ends::End, set_aside: Some(3) })
    ));
}

#[test]
fn numbers_out_of_range_are_rejected() {
    let good = marks(&[(0, 0), (48_000, 48_000)]);
    let setup = Setup::with_defaults(48_000, 48_000);
    let too_long = (1 << 40) + 1;
    for (marks, setup) in [
        (marks(&[(0, -1), (48_000, 48_000)]), setup.clone()),
        (marks(&[(0, 0), (i64::MAX, 48_000)]), setup.clone()),
        (marks(&[(0, 0), (48_000, (1 << 40) + 1)]), setup.clone()),
        (good.clone(), Setup { first_rate: 0, ..setup }),
        (good.clone(), Setup { first_rate: 999, ..setup }),
        (good.clone(), Setup { second_rate: 1_000_001, ..setup }),
        (good.clone(), Setup { tolerance: Micros(10_000_001), ..setup }),
        (good.clone(), Setup { max_drift_ppm: 100_001, ..setup }),
        (good.clone(), Setup { tolerance: Micros(0), ..setup }),
        (good.clone(), Setup { max_drift_ppm: -1, ..setup }),
        (good.clone(), Setup { wander_ppm: -1, ..setup }),
        (good.clone(), Setup { wander_ppm: 1001, ..setup }),
        (good.clone(), Setup { lengths: Some(Lengths { first: -1, second: 0 }), ..setup }),
        (good.clone(), Setup { lengths: Some(Lengths { first: 0, second: -1 }), ..setup }),
        (good.clone(), Setup { lengths: Some(Lengths { first: too_long, second: 0 }), ..setup }),
        (good.clone(), Setup { lengths: Some(Lengths { first: 0, second: too_long }), ..setup }),
    ] {
        assert!(matches!(Alignment::new(&marks, &setup), Err(Error::Call(_))));
    }
}

#[test]
fn numbers_at_the_ends_of_their_ranges_are_accepted() {
    let marks = marks(&[(0, 0), (1 << 40, 1 << 40)]);
    for (rate, micros, max_drift_ppm) in [(1000, 1, 0), (1_000_000, 10_000_000, 100_000)] {
        for length in [None, Some(0), Some(1 << 40)] {
            for wander_ppm in [0, 1000] {
                let setup = Setup {
                    first_rate: rate,
                    second_rate: rate,
                    tolerance: Micros(micros),
                    max_drift_ppm,
                    lengths: length.map(|frames| Lengths { first: frames, second: frames }),
                    wander_ppm,
                };
                assert_eq!(Alignment::new(&marks, &setup).unwrap().drift_ppm().unwrap(), 0.0);
            }
        }
    }
}

#[test]
fn a_start_is_rejected_only_if_it_is_out_of_range() {
    let marks = marks(&[(0, 441_000), (172_800_000, 159_208_938)]);
    let alignment = Alignment::new(&marks, &Setup::with_defaults(48_000, 44_100)).unwrap();
    for start in [-1, (1 << 40) + 1] {
        let error = Resampler::starting_at(&alignment, start).unwrap_err();
        assert_eq!(error.kind, ErrorKind::InvalidArgument);
    }
    for start in [0, 1 << 40] {
        assert!(Resampler::starting_at(&alignment, start).is_ok());
    }
}

#[test]
fn the_handle_survives_a_bad_chunk() {
    let marks = marks(&[(0, 0), (48_000, 48_000)]);
    let alignment = Alignment::new(&marks, &Setup::with_defaults(48_000, 48_000)).unwrap();
    let mut resampler = Resampler::new(&alignment).unwrap();
    let refused = resampler.push(&[0.0, f32::NAN]);
    assert!(matches!(refused, Err(Error::Failed(BadChunk::BadSample(1)))));

    resampler.push(&[0.0; 10]).unwrap();
    resampler.finish().unwrap();
    assert_eq!(resampler.ready().unwrap(), 10);
}
