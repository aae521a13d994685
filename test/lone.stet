// Places a lone, clear chirp in front of the default row, with a song that's drawn too. It has to
// be listed once, within 10 cm of its place.
import random
import ./scenes { Pulse, Report, Scene, cricket }

// Its pitch is from 3.2 to 6.8 kHz, and rises or falls by 5% to 40% in a pulse of 5 to 30 ms. A
// purer song is nearly a tone, whose ghosts the report warns of.
fn lone_scene(seed: Int, farthest: F64) -> Scene {
  var rng = random.new(seed)
  sweep = (0.05 + 0.35 * rng.float()) * if seed % 2 == 0 { 1.0 } else { -1.0 }
  pulse = Pulse { length: 0.005 + 0.025 * rng.float(), sweep }
  (x, y) = (3.0 * rng.float() - 1.5, 0.2 + (farthest - 0.2) * rng.float())
  Scene { crickets: [cricket(x, y, 3200.0 + 3600.0 * rng.float(), 0.08 * rng.float())], pulse }
}

fn is_listed_nearby(scene: Scene, report: Report) -> Bool {
  report.listed is [place]
    and place.distance_to(scene.crickets[0].place) <= 0.1
    and report.bearings.is_empty()
    and report.mentions == 0
}

fn main() {
  var all = List<Scene>()

  // Half of them are within 0.3 m of the row, where a peak is narrowest.
  for seed in 1..=200 {
    all.push(lone_scene(seed, if seed % 4 < 2 { 1.5 } else { 0.3 }))
  }

  scenes.expect_all_by(all, is_listed_nearby)
}
