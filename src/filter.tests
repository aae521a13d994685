import ./geometry { Row }
import ./meadow { Meadow }
import ./recording { peak_of }

const band = Band { low: 3000.0, high: 7000.0 }

fn filtered(channel: List<F32>) -> List<F32> {
  band.apply(Recording {
    rate: 48_000,
    frames: channel.size,
    channels: [channel, channel],
  }).channels[0]
}

// The amplitude that's left of a sine wave, once the filter has settled.
fn gain_at(pitch: F64) -> F64 {
  wave = List.filled_by(960, frame => F32((2.0 * pi * pitch * F64(frame) / 48_000.0).sin()))
  (filtered(wave)[480..].sum(sample => F64(sample) * F64(sample)) / 240.0).sqrt()
}

test "crickets pass, and wind and hiss don't" {
  expect gain_at(4600.0).is_near(1.0, 0.01)
  expect gain_at(each(3000.0, 7000.0)).is_near(0.5, 0.01)
  expect gain_at(each(100.0, 20_000.0)) < 0.01
}

test "the gain that's worked out is the filter's" {
  pitch = each(500.0, 2300.0, 4600.0, 8700.0, 15_000.0)
  expect band.gain_at(pitch, 48_000).is_near(gain_at(pitch), 0.001)
}

test "a constant offset leaves nothing" { expect peak_of([filtered(List.filled(50, 0.25))]) == 0.0 }

test "an empty clip stays empty" { expect filtered([]) == [] }

test "the band has to be below half the sample rate" {
  expect band.fits(14_001) and not band.fits(14_000)
}

fn Section.plain_step(self, edit state: (F64, F64), input: F64) -> F64 {
  output = @gain * input + state.0
  state = (state.1 - @feedback.0 * output, -@gain * input - @feedback.1 * output)
  output
}

fn plain_filtered(channel: [F32]) -> List<F32> {
  section = Section.new(band, 48_000)
  var before = (0.0, 0.0), after = (0.0, 0.0)
  channel.map(sample => {
    F32(
      section.plain_step(edit after, section.plain_step(edit before, F64(sample) - F64(channel[0])))
    )
  })
}

test "each channel is filtered just as it would be alone" (seed: Int, count: u8, frames: u16) {
  row = Row { count: 2 + count % 8, spacing: 0.1 }
  recording = Meadow { singers: [], noise: 1.0 }.record(row, 48_000, frames % 600, seed)
  expect band.apply(recording).channels
    == recording.channels.map(channel => plain_filtered(channel))
}
