// Works out what's left of one channel, once the singers' songs are subtracted from it.
import hint
import cpu/simd512
import ./blocks { Block, block, hop, only, silence, spoiled }

// What a microphone heard, and the sounds that cancel the singers in it. Each sound's song starts a
// block before the channel does.
pub data Channel { samples: [F32], sounds: List<Sound> }
pub data Sound { song: [F64], song_factor: F64, slope_factor: F64 }

// Fills `out` with what's left of the channel from the frame `first` on. It's silent after the
// clip.
pub simd fn Channel.read(self, first: Size, edit out: [F32]) {
  simd512.enable()
  var last = [F32(0); hop]
  for at in 0..out.size by hop {
    frame = first + at - spoiled
    if at + hop <= out.size and 0 <= frame <= @samples.size - block {
      var left = silence()
      @left(frame, edit left)
      blocks.store_unspoiled(left, edit out[at..at + hop], sample => F32(sample))
    } else {
      blocks.store_unspoiled(@left_near_edge(frame), edit last, sample => F32(sample))
      size = min(hop, out.size - at)
      out[at..at + size].copy_from(last[..size])
    }
  }
}

// The block at `frame` has to be inside the clip.
pub inline fn Channel.left(self, frame: Int, edit out: Block) {
  @with_sounds(@heard(frame), frame, edit out)
}

// This block can be anywhere, and is silent outside the clip.
pub simd fn Channel.left_near_edge(self, frame: Int) -> Block {
  hint.no_inline()
  simd512.enable()
  (start, end) = within_clip(frame, @samples.size)
  if start == end { return silence() }

  var heard = [F32(0); block]
  heard[start..end].copy_from(@samples[frame + start..frame + end])
  var left = silence()
  @with_sounds(heard, frame, edit left)
  only(left, start, end)
}

// Returns the part of the block at this frame that's inside the clip.
pub fn within_clip(frame: Int, frames: Size) -> (Int, Int) {
  ((-frame).clamp(0, block), (frames - frame).clamp(0, block))
}

// The slope of a sum is the sum of the slopes, so one serves for all of the sounds.
inline fn Channel.with_sounds(self, heard: [F32], frame: Int, edit out: Block) {
  var left = blocks.load_narrow(heard, 0), sloping = silence()
  for sound in @sounds {
    blocks.add_twice(
      sound.song,
      block + frame,
      edit left,
      sound.song_factor,
      edit sloping,
      sound.slope_factor,
    )
  }

  slope = blocks.slope(sloping)
  blocks.fill(edit out, (row, lane) => left[row][lane] + slope[row][lane])
}

// A fit reads more streams than the processor prefetches by itself.
pub inline fn Channel.heard(self, frame: Int) -> [F32] {
  for line in 0..block / 16 { @samples.prefetch(frame + block + 16 * (line + 1)) }
  @samples[frame..frame + block]
}

pub inline fn Channel.prefetch_songs(self, time: Int) {
  for sound in @sounds {
    for line in 0..block / 8 { sound.song.prefetch(time + 3 * block + 8 * line) }
  }
}
