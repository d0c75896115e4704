#!/bin/sh
# Builds the crate, and runs the Rust caller's tests and its demo.
set -e

stet build --lib rust lockstep.stet -o dist/rust
export CARGO_TARGET_DIR=dist/target

# The demo converts two hours, so it runs beside the tests.
cargo run --release --offline --quiet --manifest-path hosts/rust/Cargo.toml > dist/demo.txt &
demo=$!
trap wait EXIT
cargo test --release --offline --quiet --manifest-path hosts/rust/Cargo.toml
wait $demo

# The demo's marks are rounded to whole frames, which accounts for the 0.29. The warm clock
# also bows 1.74 frames away from a straight line between two marks.
diff - dist/demo.txt <<END
The mark at index 3 was set aside.
The second clock runs 37.00 ppm fast, or 133 ms an hour.
All 60 clicks line up to within 0.29 frames.

In the sun, with no wander, the marks disagree: check them, the sample rates, the tolerance and the wander.
With a wander of 20 ppm, the drift moves from 37.6 to 48.4 ppm.
All 60 clicks line up to within 1.86 frames.
END
