//! Made-up recorders, and sounds for them to hear. Times are true seconds.

use stet_lockstep::Mark;

#[derive(Clone, Copy)]
pub struct Recorder {
    /// The sample rate that it claims.
    pub rate: i64,
    /// How much faster its clock really runs, when it's started.
    pub fast_ppm: f64,
    /// How much that grows in each hour, as it warms.
    pub warming_ppm: f64,
    pub started_at: f64,
}

impl Recorder {
    pub fn steady(rate: i64, fast_ppm: f64, started_at: f64) -> Self {
        Recorder { rate, fast_ppm, warming_ppm: 0.0, started_at }
    }

    fn starting_rate(self) -> f64 {
        self.rate as f64 * (1.0 + self.fast_ppm / 1e6)
    }

    /// How much the rate rises in each second.
    fn rise(self) -> f64 {
        self.rate as f64 * self.warming_ppm / 1e6 / 3600.0
    }

    pub fn frame_at(self, time: f64) -> f64 {
        let seconds = time - self.started_at;
        seconds * (self.starting_rate() + self.rise() * seconds / 2.0)
    }

    pub fn time_of(self, frame: f64) -> f64 {
        let rate_by_then = (self.starting_rate().powi(2) + 2.0 * self.rise() * frame).sqrt();
        self.started_at + 2.0 * frame / (self.starting_rate() + rate_by_then)
    }

    /// Records a sound until a time, a chunk at a time.
    pub fn record(self, sound: impl Fn(f64) -> f64, until: f64) -> impl Iterator<Item = Vec<f32>> {
        const CHUNK: usize = 4096;
        let frames = self.frame_at(until) as usize;
        (0..frames).step_by(CHUNK).map(move |from| {
            (from..frames.min(from + CHUNK))
                .map(|frame| sound(self.time_of(frame as f64)) as f32)
                .collect()
        })
    }
}

/// Marks a moment on both tracks, to the nearest frame.
pub fn mark(first: Recorder, second: Recorder, time: f64) -> Mark {
    Mark {
        first: first.frame_at(time).round() as i64,
        second: second.frame_at(time).round() as i64,
    }
}

/// A click in the middle of each period of this many seconds.
pub fn clicks(period: f64) -> impl Fn(f64) -> f64 {
    move |time| {
        let widths = (time - click_time((time / period) as usize, period)) / 0.0003;
        if widths.abs() < 6.0 {
            (-widths * widths).exp()
        } else {
            0.0
        }
    }
}

fn click_time(index: usize, period: f64) -> f64 {
    (index as f64 + 0.5) * period
}

/// Finds the clicks in a track that's meant to be on a recorder's clock.
pub struct ClickFinder {
    recorder: Recorder,
    period: f64,
    pub frames: usize,
    /// For each period, the sum of the samples, and the sum of each one times its frame.
    sums: Vec<(f64, f64)>,
}

impl ClickFinder {
    pub fn new(recorder: Recorder, period: f64) -> Self {
        ClickFinder { recorder, period, frames: 0, sums: Vec::new() }
    }

    pub fn listen(&mut self, chunk: &[f32]) {
        for (index, &sample) in chunk.iter().enumerate().filter(|(_, &sample)| sample != 0.0) {
            let frame = (self.frames + index) as f64;
            let click = (self.recorder.time_of(frame) / self.period) as usize;
            self.sums.resize(click + 1, (0.0, 0.0));
            self.sums[click].0 += f64::from(sample);
            self.sums[click].1 += f64::from(sample) * frame;
        }
        self.frames += chunk.len();
    }

    /// Returns how many frames after the recorder's own click each click came.
    pub fn lags(&self) -> Vec<f64> {
        let own = |click| self.recorder.frame_at(click_time(click, self.period));
        let centers = self.sums.iter().map(|(sum, moment)| moment / sum);
        centers.enumerate().map(|(click, center)| center - own(click)).collect()
    }
}
