//! Made-up recorders, and sounds for them to hear. Times are true seconds.

use stet_lockstep::Mark;

#[derive(Clone, Copy)]
pub struct Recorder {
    /// The sample rate that it claims.
    pub rate: i64,
    /// How much faster its clock really runs.
    pub fast_ppm: f64,
    pub started_at: f64,
}

impl Recorder {
    fn true_rate(self) -> f64 {
        self.rate as f64 * (1.0 + self.fast_ppm / 1e6)
    }

    pub fn frame_at(self, time: f64) -> f64 {
        (time - self.started_at) * self.true_rate()
    }

    pub fn time_of(self, frame: f64) -> f64 {
        self.started_at + frame / self.true_rate()
    }

    /// Records a sound until a time, a chunk at a time.
    pub fn record(self, sound: impl Fn(f64) -> f64, until: f64) -> impl Iterator<Item = Vec<f32>> {
        const CHUNK: usize = 4096;
        let frames = self.frame_at(until) as usize;
        (0..frames).step_by(CHUNK).map(move |from| {
            (from..frames.min(from + CHUNK))
                .map(|frame| sound(self.time_of(frame as f64)) as f32)
                .collect()
        })
    }
}

/// Marks a moment on both tracks, to the nearest frame.
pub fn mark(first: Recorder, second: Recorder, time: f64) -> Mark {
    Mark {
        first: first.frame_at(time).round() as i64,
        second: second.frame_at(time).round() as i64,
    }
}

/// A click in the middle of each minute.
pub fn clicks(time: f64) -> f64 {
    let widths = (time - click_time((time / 60.0) as usize)) / 0.0003;
    if widths.abs() < 6.0 {
        (-widths * widths).exp()
    } else {
        0.0
    }
}

fn click_time(minute: usize) -> f64 {
    minute as f64 * 60.0 + 30.0
}

/// Finds the clicks in a track that's meant to be on a recorder's clock.
pub struct ClickFinder {
    recorder: Recorder,
    pub frames: usize,
    /// For each minute, the sum of the samples, and the sum of each one times its frame.
    sums: Vec<(f64, f64)>,
}

impl ClickFinder {
    pub fn new(recorder: Recorder) -> Self {
        ClickFinder { recorder, frames: 0, sums: Vec::new() }
    }

    pub fn listen(&mut self, chunk: &[f32]) {
        for (index, &sample) in chunk.iter().enumerate().filter(|(_, &sample)| sample != 0.0) {
            let frame = (self.frames + index) as f64;
            let minute = (self.recorder.time_of(frame) / 60.0) as usize;
            self.sums.resize(minute + 1, (0.0, 0.0));
            self.sums[minute].0 += f64::from(sample);
            self.sums[minute].1 += f64::from(sample) * frame;
        }
        self.frames += chunk.len();
    }

    /// Returns how many frames after the recorder's own click each minute's click came.
    pub fn lags(&self) -> Vec<f64> {
        let own = |minute| self.recorder.frame_at(click_time(minute));
        let centers = self.sums.iter().map(|(sum, moment)| moment / sum);
        centers.enumerate().map(|(minute, center)| center - own(minute)).collect()
    }
}
