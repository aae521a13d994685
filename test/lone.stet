// Places a lone, clear chirp in front of the default row, with a song that's drawn too. It has to
// be listed once, within 10 cm of its place.
import error
import random
import ./scenes { Pulse, Scene, cricket }

// Its pitch is from 3.2 to 6.8 kHz, and rises or falls by 5% to 40% in a pulse of 5 to 30 ms. A
// purer song is nearly a tone, whose ghosts the report warns of.
fn lone_scene(seed: Int, farthest: F64) -> Scene {
  var rng = random.new(seed)
  sweep = (0.05 + 0.35 * rng.float()) * if seed % 2 == 0 { 1.0 } else { -1.0 }
  pulse = Pulse { length: 0.005 + 0.025 * rng.float(), sweep }
  (x, y) = (3.0 * rng.float() - 1.5, 0.2 + (farthest - 0.2) * rng.float())
  Scene { crickets: [cricket(x, y, 3200.0 + 3600.0 * rng.float(), 0.08 * rng.float())], pulse }
}

fn main() {
  var wrong = 0

  // Half of them are within 0.3 m of the row, where a peak is narrowest.
  for seed in 1..=200 {
    scene = lone_scene(seed, if seed % 4 < 2 { 1.5 } else { 0.3 })
    report = scene.report()
    is_near = report.listed is [place] and place.distance_to(scene.crickets[0].place) <= 0.1
    if is_near and report.bearings.is_empty() and report.mentions == 0 { continue }
    Console.print("{scene} gave {report}")
    wrong += 1
  }

  if wrong > 0 {
    fail error.other("{wrong} chirps weren't listed where they were placed")
  }
}
