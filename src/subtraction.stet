// Takes known singers out of a recording, so that fainter ones can be heard.
//
// Only the singers' songs are stored. What they leave of a channel is worked out where it's needed,
// a block at a time, which is quicker than reading and writing it in memory.
import parallel
import cpu/simd512
import ./blocks { Block, Vector, add_products, add_scaled, block, hop, only, silence, spoiled }
import ./geometry { Point, Row, SampleRate }
import ./leftover { Channel, Loudness, Cancellation, within_clip }
import ./recording { Recording }

// How a singer's song is fitted to each channel.
pub type Fit =
  | strict  // just as loud and as late as its position says
  | loose   // as best suits the channel, which allows for a microphone or a position that's off

// Each singer leaks into the estimates of the others' songs. So in every round, each is fitted
// afresh to what the others leave, which shrinks the leaks.
const rounds = 5

// What's left of a recording without some singers.
pub type Rest { pub readonly recording: read Recording, voices: List<Voice> }

// A song is empty until it's been fitted. Then it has a block of silence before it, and more after.
type Voice { arrivals: List<Arrival>, song: List<F64> = [] }

// How a singer reaches one microphone. The channel hears its own share of the song, and of the
// song's slope, which makes up for a delay that's a sample or so out.
type Arrival { delay: Size, loudness: F64, song_share: F64, slope_share: F64 = 0.0 }

// Songs and their pieces are a whole number of blocks, and of hops.
const grain = hop * block / hop.gcd(block)

// How much of a song one core takes at a time.
const piece_size = 4 * grain

// `recording` has to have all of these singers whole. One that was subtracted earlier took parts of
// the others with it, and what's left of them no longer sounds as if it came from their positions.
pub fn without_singers(
  recording: Recording,
  row: Row,
  positions: [Point],
  fit: Fit = :loose,
) -> Rest {
  from recording
  require recording.channels.size == row.count

  voices = positions.map(position => Voice.new(row, position, recording.rate))
  var rest = Rest { recording, voices }

  // Strict fits come first, since loose ones are slow to separate songs that are alike.
  rest.fit_strictly()
  if fit is :loose { rest.loosen() }
  rest
}

// Turns a strict fit into a loose one.
pub fn Rest.loosen(edit self) {
  for fit in 0..@fit_count() { @fit_loosely(fit % @voices.size) }
}

// Puts a singer back into each channel that hears it over `gain` times as loud as its position
// says. If some microphones are dead, all of the others hear it too loudly, so a channel also has
// to beat the third loudest by that much.
pub fn Rest.put_back_louder_than(edit self, gain: F64) {
  for edit voice in @voices {
    gains = voice.arrivals.map(arrival => arrival.song_share / arrival.loudness).sorted()
    limit = gain * max(gains.last_items(3)[0], 1.0)
    for edit arrival in voice.arrivals {
      if arrival.song_share > limit * arrival.loudness {
        (arrival.song_share, arrival.slope_share) = (0.0, 0.0)
      }
    }
  }
}

// The singers take turns. Nothing leaks into a lone singer's song, so that needs only one round.
fn Rest.fit_count(self) -> Size {
  if @voices.size == 1 { 1 } else { rounds * @voices.size }
}

fn Voice.new(row: Row, position: Point, rate: SampleRate) -> Voice {
  (delays, loudnesses) = (row.delays(position, rate), row.loudnesses(position))
  Voice {
    arrivals: List.filled_by(row.count, index => {
      Arrival { delay: delays[index], loudness: loudnesses[index], song_share: loudnesses[index] }
    }),
  }
}

fn Voice.longest_delay(self) -> Size {
  @arrivals.max_by(arrival => arrival.delay)?.delay else panic("a row has microphones")
}

// Takes a singer's song away to be fitted, which puts that singer back into the rest.
fn Rest.take_song(edit self, singer: Size) -> List<F64> {
  if @voices[singer].song.is_empty() {
    return List.filled(block + @song_length(singer) + block, 0.0)
  }

  replace(edit @voices[singer].song, [])
}

fn Rest.song_length(self, singer: Size) -> Size {
  (@recording.frames + @voices[singer].longest_delay()).round_up(grain)
}

// A strict fit at one moment depends only on the moments near it. So all the rounds are finished on
// one stretch of the clip at a time, which reads the recording once for each singer, and not once
// in every round. Each fit lags the one before it by the longest delay, so that it finds the other
// songs just as it would if the whole clip were fitted at once.
fn Rest.fit_strictly(edit self, stretch: Size = 256 * grain) {
  longest_delay = @voices.map(voice => voice.longest_delay()).max() else return
  lag = (longest_delay + block).round_up(grain)
  (count, fits) = (@voices.size, @fit_count())
  reach = (fits - 1) * lag
  stride = max(stretch, 4 * reach)
  var mixes = List.filled(count, List<F64>())
  for front in 0..@recording.frames + longest_delay + reach by stride {
    back = max(front - reach, 0)
    for singer, edit mix in mixes {
      size = max(min(front + stride, @song_length(singer)) - back, 0)
      mix.grow_to(size, 0.0)
      mix[..size].parallel_chunks(piece_size, (first, edit piece) => {
        @voices[singer].mix(@recording, back + first, edit piece)
      })
    }

    for fit in 0..fits {
      singer = fit % count
      start = max(front - fit * lag, 0)
      end = min(front + stride - fit * lag, @song_length(singer))
      if start < end {
        @fit_part_strictly(singer, start, mixes[singer][start - back..end - back])
      }
    }
  }
}

fn Rest.fit_part_strictly(edit self, singer: Size, start: Size, mix: [F64]) {
  var song = @take_song(singer)
  channels = @channels()
  song[block + start..block + start + mix.size].parallel_chunks(piece_size, (first, edit piece) => {
    @voices[singer].estimate_strictly(channels, mix[first..], start + first, edit piece)
  })

  @voices[singer].song = song
}

fn Rest.fit_loosely(edit self, singer: Size) {
  var song = @take_song(singer)
  length = song.size - 2 * block
  bounds = List.filled_by(
    length.ceil_div(piece_size) + 1,
    index => block + min(index * piece_size, length),
  )
  channels = @channels()
  pieces = parallel.map_parts(edit song, bounds, (index, edit piece) => {
    @voices[singer].estimate_loosely(channels, index * piece_size, edit piece)
  })

  @voices[singer].song = song
  for channel, edit arrival in @voices[singer].arrivals {
    arrival.song_share = best_share(pieces.map(piece => piece[channel].0))
    arrival.slope_share = best_share(pieces.map(piece => piece[channel].1))
  }
}

// How a channel compares with a shape: the sum of their products, and the shape's own energy.
type Likeness { product: F64, energy: F64 }

// Returns the multiple of the shape that would leave the least energy if it were subtracted.
fn best_share(pieces: [Likeness]) -> F64 {
  energy = pieces.sum(piece => piece.energy)
  if energy == 0.0 { 0.0 } else { pieces.sum(piece => piece.product) / energy }
}

// Writes the weighted sum of the delayed channels, except near the edges of the clip.
simd fn Voice.mix(self, recording: Recording, first: Size, edit piece: [F64]) {
  simd512.enable()
  (longest_delay, scale) = (@longest_delay(), @scale())
  for at in 0..piece.size by block {
    time = first + at
    if time < longest_delay or time + block > recording.frames { continue }

    var mix = silence()
    for index, arrival in @arrivals {
      heard = leftover.block_at(recording.channels[index], time - arrival.delay, 2 * block)
      add_scaled(edit mix, blocks.load_narrow(heard), arrival.loudness * scale)
    }

    blocks.store(mix, edit piece[at..at + block])
  }
}

// Writes the song that best explains the delayed channels, given that no other voice has a slope.
// That's the mix, less what the others leak into it.
simd fn Voice.estimate_strictly(
  self,
  channels: [Channel],
  mix: [F64],
  first: Size,
  edit piece: [F64],
) {
  simd512.enable()
  (frames, longest_delay, scale) = (channels[0].samples.size, @longest_delay(), @scale())
  fronts = @song_fronts(channels)
  for at in 0..piece.size by block {
    time = first + at
    if time < longest_delay or time + block > frames {
      var lefts = List.filled(channels.size, silence())
      blocks.store(@song_near_edge(channels, time, edit lefts), edit piece[at..at + block])
      continue
    }

    for (sung, front) in fronts { blocks.prefetch(sung, time + front) }
    blocks.prefetch(mix, at + 2 * block)
    blocks.prefetch(piece, at + block)
    var song = blocks.load(mix, at)
    for index, channel in channels {
      arrival = @arrivals[index]
      (frame, weight) = (time - arrival.delay, arrival.loudness * scale)
      for cancellation in channel.cancellations {
        add_scaled(
          edit song,
          blocks.load(cancellation.song, block + frame),
          weight * cancellation.song_factor,
        )
      }
    }

    blocks.store(song, edit piece[at..at + block])
  }
}

// Sums that are still spread over a vector's lanes.
type Sums { song: Vector = [0.0; 8], slope: Vector = [0.0; 8] }

// Writes the song that best explains the delayed channels. Returns each channel's likeness to the
// song, and to its slope.
simd fn Voice.estimate_loosely(
  self,
  channels: [Channel],
  first: Size,
  edit piece: [F64],
) -> List<(Likeness, Likeness)> {
  simd512.enable()
  (frames, longest_delay, scale) = (channels[0].samples.size, @longest_delay(), @scale())
  fronts = @song_fronts(channels)
  var lefts = List.filled(channels.size, silence()), products = List.filled(channels.size, Sums {})
  var energies = Sums {}, edge_energies = List.filled(channels.size, Sums {})
  for at in 0..piece.size by hop {
    time = first + at - spoiled
    is_near_edge = time < longest_delay or time + block > frames
    var whole = silence()
    if is_near_edge {
      add_scaled(edit whole, @song_near_edge(channels, time, edit lefts), 1.0)
    } else {
      for (sung, front) in fronts { blocks.prefetch(sung, time + front) }
      blocks.prefetch(piece, at + block)
      for index, edit left in lefts {
        channels[index].left(time - @arrivals[index].delay, block + 16, edit left)
      }

      whole = silence()  // Starting here frees its registers for the loop above.
      for index, left in lefts {
        add_scaled(edit whole, left, @arrivals[index].loudness * scale)
      }
    }

    blocks.store_unspoiled(whole, edit piece[at..at + hop], sample => sample)
    song = only(whole, spoiled, spoiled + hop)
    slope = only(blocks.slope(whole), spoiled, spoiled + hop)
    for index, edit sums in products {
      left = lefts[index]
      add_products(edit sums.song, left, song)
      add_products(edit sums.slope, left, slope)
    }

    if is_near_edge {
      for index, edit sums in edge_energies {
        (start, end) = within_clip(time - @arrivals[index].delay, frames)
        add_products(edit sums.song, song, only(song, start, end))
        add_products(edit sums.slope, slope, only(slope, start, end))
      }
    } else {
      add_products(edit energies.song, song, song)
      add_products(edit energies.slope, slope, slope)
    }
  }

  List.filled_by(channels.size, index => {
    (product, edge) = (products[index], edge_energies[index])
    (
      Likeness { product: product.song.sum(), energy: energies.song.sum() + edge.song.sum() },
      Likeness { product: product.slope.sum(), energy: energies.slope.sum() + edge.slope.sum() },
    )
  })
}

// Returns each other song, and how far past a block's time to prefetch it. The channel that reads
// farthest into a song is the one that has least of it left.
fn Voice.song_fronts(self, channels: [Channel]) -> List<([F64], Int)> {
  from channels

  var fronts = List<([F64], Int)>()
  for other in 0..channels[0].cancellations.size {
    remaining = List.filled_by(
      channels.size,
      index => channels[index].cancellations[other].song.size + @arrivals[index].delay,
    )
    leader = remaining.find_min_by(size => size) else panic("a row has microphones")
    fronts.push((channels[leader].cancellations[other].song, 3 * block - @arrivals[leader].delay))
  }

  fronts
}

// What the channels' weighted sum is multiplied by to give the song, where all of them hear it.
fn Voice.scale(self) -> F64 {
  1.0 / @arrivals.sum(arrival => arrival.loudness * arrival.loudness)
}

// The start and the end of a song reach only some of the microphones during the clip. This also
// fills `lefts` with what's left of each channel.
simd fn Voice.song_near_edge(self, channels: [Channel], time: Int, edit lefts: [Block]) -> Block {
  simd512.enable()
  var song = silence(), weights = silence()
  for index, channel in channels {
    (frame, loudness) = (time - @arrivals[index].delay, @arrivals[index].loudness)
    (start, end) = within_clip(frame, channel.samples.size)
    lefts[index] = channel.left_near_edge(frame)
    add_scaled(edit song, lefts[index], loudness)
    add_scaled(edit weights, only(blocks.filled(loudness), start, end), loudness)
  }

  blocks.build((row, lane) => {
    if weights[row][lane] > 0.0 { song[row][lane] / weights[row][lane] } else { 0.0 }
  })
}

pub fn Rest.channels(self) -> List<Channel> {
  var channels = List<Channel>()
  for index, samples in @recording.channels {
    var cancellations = List<Cancellation>()
    for voice in @voices {
      if voice.song.is_empty() { continue }
      Arrival { delay, song_share, slope_share, .. } = voice.arrivals[index]
      cancellations.push(Cancellation {
        song: voice.song[delay..],
        song_factor: -song_share,
        slope_factor: -slope_share,
      })
    }

    channels.push(Channel { samples, cancellations })
  }

  channels
}

pub fn Rest.loudness(self) -> Loudness { leftover.loudness(@channels()) }
