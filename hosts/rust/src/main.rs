//! Lines up clicks from two made-up recorders: first though one mark has slipped, and then though
//! one clock warms.

use chorus::field::{clicks, mark, ClickFinder, Recorder};
use std::error::Error;
use stet_lockstep::{Alignment, Lengths, Setup};

/// Each take lasts an hour.
const END: f64 = 3600.0;

fn main() -> Result<(), Box<dyn Error>> {
    let first = Recorder::steady(48_000, 0.0, 0.0);
    let second = Recorder::steady(44_100, 37.0, 4.2);
    line_up_despite_a_slip(first, second)?;
    println!();
    line_up_a_warming_clock(first, Recorder { warming_ppm: 12.0, ..second })
}

fn line_up_despite_a_slip(first: Recorder, second: Recorder) -> Result<(), Box<dyn Error>> {
    let mut marks = [30.0, 930.0, 1830.0, 2730.0, 3570.0].map(|time| mark(first, second, time));
    marks[3].second += 5000;

    let alignment = Alignment::new(&marks, &setup(first, second))?;
    if let Some(index) = alignment.set_aside()? {
        println!("The mark at index {index} was set aside.");
    }
    let drift = alignment.drift_ppm()?;
    println!("The second clock runs {drift:.2} ppm fast, or {:.0} ms an hour.", drift * 3.6);
    report_clicks(&alignment, first, second)
}

fn line_up_a_warming_clock(first: Recorder, second: Recorder) -> Result<(), Box<dyn Error>> {
    let marks: Vec<_> = (0..13).map(|i| mark(first, second, 30.0 + 295.0 * f64::from(i))).collect();
    if let Err(error) = Alignment::new(&marks, &setup(first, second)) {
        println!("In the sun, with no wander, {error}.");
    }

    let alignment = Alignment::new(&marks, &Setup { wander_ppm: 20, ..setup(first, second) })?;
    let early = alignment.drift_ppm_at(marks[0].first)?;
    let late = alignment.drift_ppm_at(marks[12].first - 1)?;
    println!("With a wander of 20 ppm, the drift moves from {early:.1} to {late:.1} ppm.");
    report_clicks(&alignment, first, second)
}

fn setup(first: Recorder, second: Recorder) -> Setup {
    let lengths =
        Lengths { first: first.frame_at(END) as i64, second: second.frame_at(END) as i64 };
    Setup { lengths: Some(lengths), ..Setup::with_defaults(first.rate, second.rate) }
}

/// Converts a click a minute, and says how close they come to the first recorder's own.
fn report_clicks(
    alignment: &Alignment,
    first: Recorder,
    second: Recorder,
) -> Result<(), Box<dyn Error>> {
    let mut finder = ClickFinder::new(first, 60.0);
    chorus::convert(alignment, second.record(clicks(60.0), END), |chunk| finder.listen(chunk))?;
    let lags = finder.lags();
    let worst = lags.iter().fold(0.0, |worst, lag| lag.abs().max(worst));
    println!("All {} clicks line up to within {worst:.2} frames.", lags.len());
    Ok(())
}
