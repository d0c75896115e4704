//! A small caller: the loop that an editor needs, and made-up recorders to try it on.

pub mod field;

use std::error::Error;
use stet_lockstep::{Alignment, Resampler};

/// Streams one channel of the second track onto the first one's clock.
pub fn convert(
    alignment: &Alignment,
    chunks: impl IntoIterator<Item = impl AsRef<[f32]>>,
    write: impl FnMut(&[f32]),
) -> Result<(), Box<dyn Error>> {
    play(Resampler::new(alignment)?, chunks, write)
}

/// Streams the chunks, which begin at the handle's entry, and then finishes.
pub fn play(
    mut resampler: Resampler,
    chunks: impl IntoIterator<Item = impl AsRef<[f32]>>,
    mut write: impl FnMut(&[f32]),
) -> Result<(), Box<dyn Error>> {
    let mut buffer = [0.0; 4096];
    let mut drain = |resampler: &mut Resampler| -> Result<(), Box<dyn Error>> {
        while let count @ 1.. = resampler.pull(&mut buffer)? {
            write(&buffer[..count]);
        }
        Ok(())
    };

    for chunk in chunks {
        resampler.push(chunk.as_ref())?;
        drain(&mut resampler)?;
    }
    resampler.finish()?;
    drain(&mut resampler)
}

/// Has `cargo test` run README.md's example as it's shown there.
#[cfg(doctest)]
#[doc = include_str!("../../../README.md")]
struct Readme;
