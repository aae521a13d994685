// Maps meadows whose noise isn't the same at every microphone. Each report has to list every
// cricket once, and nothing else.
import error
import ./scenes { Noise, Scene, cricket, usual }

fn lone_cricket(noise: Noise) -> Scene {
  Scene { crickets: [cricket(1.76, 2.72, 4600.0, 0.02)], pulse: usual, noises: [noise] }
}

fn main() {
  all = [
    // The sixth microphone hisses, hisses very loudly, and is knocked.
    lone_cricket(Noise { microphones: [5], level: 1.0 }),
    lone_cricket(Noise { microphones: [5], level: 8.0 }),
    lone_cricket(Noise { microphones: [5], level: 7.0, start: 0.16, length: 0.006 }),
  ]

  var wrong = 0
  for scene in all {
    if not scene.is_listed_rightly() { wrong += 1 }
  }

  if wrong > 0 { fail error.other("{wrong} of {all.size} lists were wrong") }
}
