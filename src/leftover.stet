// Works out what's left of one channel, once the singers' songs are subtracted from it.
import parallel
import cpu/simd512
import ./blocks { Block, block, hop, only, silence, spoiled }

// What a microphone heard, and what has to be added to it to cancel each singer.
pub data Channel { samples: [F32], cancellations: List<Cancellation> }

// A multiple of a singer's song, and one of its slope. The song starts a block before the channel.
pub data Cancellation { song: [F64], song_factor: F64, slope_factor: F64 }

// Reading this much of each channel in turn keeps the songs in the processor's fastest cache.
pub const run = 4 * hop

// The largest magnitude of any sample, and the sum of their squares. `bunching` squares the energy
// that the channels have in each hop, and adds those up.
pub data Loudness { peak: F32 = 0.0, energy: F64 = 0.0, bunching: F64 = 0.0 }

// How long the sound lasts. That's the whole clip if it's steady, and little more than a burst if
// it's nearly all in one.
pub fn Loudness.busy_frames(self) -> F64 {
  if @bunching == 0.0 { 0.0 } else { F64(hop) * @energy * @energy / @bunching }
}

pub fn loudness(channels: [Channel]) -> Loudness {
  piece_size = 32 * run
  frames = channels[0].samples.size
  pieces = parallel.filled_by(frames.ceil_div(piece_size), piece => {
    loudness_between(channels, piece * piece_size, min((piece + 1) * piece_size, frames))
  })

  Loudness {
    peak: pieces.map(piece => piece.peak).max() else 0.0,
    energy: pieces.sum(piece => piece.energy),
    bunching: pieces.sum(piece => piece.bunching),
  }
}

// Only the clip's last run may go past `end`, and it's silent there.
simd fn loudness_between(channels: [Channel], start: Size, end: Size) -> Loudness {
  simd512.enable()
  var samples = [F32(0); run], peaks = [F32(0); 16], energy = 0.0, bunching = 0.0
  for first in start..end by run {
    var energies = [0.0; run]
    for channel in channels {
      channel.read(first, edit samples)
      for at in 0..run by 16 {
        for lane in 0..16 {
          size = samples[at + lane].abs()
          peaks[lane] = if size > peaks[lane] { size } else { peaks[lane] }
          energies[at + lane] = F64(size).mul_add(F64(size), energies[at + lane])
        }
      }
    }

    for at in 0..run by hop {
      in_hop = energies[at..at + hop].sum()
      energy += in_hop
      bunching += in_hop * in_hop
    }
  }

  Loudness { peak: peaks.max() else panic("there are lanes"), energy, bunching }
}

// Fills `out` with what's left of the channel from the frame `first` on. It's silent after the
// clip.
pub simd fn Channel.read(self, first: Size, edit out: [F32]) {
  simd512.enable()
  var last = [F32(0); hop]
  for at in 0..out.size by hop {
    frame = first + at - spoiled
    if at + hop <= out.size and 0 <= frame <= @samples.size - block {
      var left = silence()
      @left(frame, run, edit left)
      blocks.store_unspoiled(left, edit out[at..at + hop], sample => F32(sample))
    } else {
      blocks.store_unspoiled(@left_near_edge(frame), edit last, sample => F32(sample))
      size = min(hop, out.size - at)
      out[at..at + size].copy_from(last[..size])
    }
  }
}

// The block at `frame` has to be inside the clip.
pub inline fn Channel.left(self, frame: Int, ahead: Size, edit out: Block) {
  @with_cancellations(block_at(@samples, frame, ahead), frame, edit out)
}

// This block can be anywhere, and is silent outside the clip.
pub simd fn Channel.left_near_edge(self, frame: Int) -> Block {
  simd512.enable()
  (start, end) = within_clip(frame, @samples.size)
  if start == end { return silence() }

  var heard = [F32(0); block]
  heard[start..end].copy_from(@samples[frame + start..frame + end])
  var left = silence()
  @with_cancellations(heard, frame, edit left)
  only(left, start, end)
}

// Returns the part of the block at this frame that's inside the clip.
pub fn within_clip(frame: Int, frames: Size) -> (Int, Int) {
  ((-frame).clamp(0, block), (frames - frame).clamp(0, block))
}

// The slope of a sum is the sum of the slopes, so one serves for all of the cancellations.
inline fn Channel.with_cancellations(self, heard: [F32], frame: Int, edit out: Block) {
  var left = blocks.load_narrow(heard), sloping = silence()
  for cancellation in @cancellations {
    blocks.add_twice(
      cancellation.song,
      block + frame,
      edit left,
      cancellation.song_factor,
      edit sloping,
      cancellation.slope_factor,
    )
  }

  slope = blocks.slope(sloping)
  blocks.fill(edit out, (row, lane) => left[row][lane] + slope[row][lane])
}

// This prefetches the block that's `ahead` by so many frames, since there are too many channels for
// the processor to follow by itself.
pub inline fn block_at(samples: [F32], frame: Int, ahead: Size) -> [F32] {
  for line in 0..block / 16 { samples.prefetch(frame + ahead + 16 * line) }
  samples[frame..frame + block]
}
