//! Lines up an hour of clicks from two made-up recorders, though one mark has slipped.

use chorus::field::{clicks, mark, ClickFinder, Recorder};
use std::error::Error;
use stet_lockstep::{Alignment, Lengths, Setup};

fn main() -> Result<(), Box<dyn Error>> {
    let first = Recorder { rate: 48_000, fast_ppm: 0.0, started_at: 0.0 };
    let second = Recorder { rate: 44_100, fast_ppm: 37.0, started_at: 4.2 };
    let mut marks = [30.0, 930.0, 1830.0, 2730.0, 3570.0].map(|time| mark(first, second, time));
    marks[3].second += 5000;

    let end = 3600.0;
    let lengths =
        Lengths { first: first.frame_at(end) as i64, second: second.frame_at(end) as i64 };
    let setup = Setup { lengths: Some(lengths), ..Setup::with_defaults(first.rate, second.rate) };
    let alignment = Alignment::new(&marks, &setup)?;
    if let Some(index) = alignment.set_aside()? {
        println!("The mark at index {index} was set aside.");
    }
    let drift = alignment.drift_ppm()?;
    println!("The second clock runs {drift:.2} ppm fast, or {:.0} ms an hour.", drift * 3.6);

    let mut finder = ClickFinder::new(first);
    chorus::convert(&alignment, second.record(clicks, end), |chunk| finder.listen(chunk))?;
    let lags = finder.lags();
    let worst = lags.iter().fold(0.0, |worst, lag| lag.abs().max(worst));
    println!("All {} clicks line up to within {worst:.2} frames.", lags.len());
    Ok(())
}
