// Times a way to classify inputs.

// The nanoseconds that an input takes, and all the answers.
pub data Timing { ns: Int, answers: List<Int?> }

// The inputs are end to end in one list. It goes by the best round, since the machine may be busy.
pub fn timed(inputs: [Int], width: Int, rounds: Int, classify: fn([Int]) -> Int?) -> Timing {
  var ns = Int.max_value(), answers = List<Int?>.filled(inputs.size / width, none)
  for _ in 0..rounds {
    start = Clock.monotonic()
    for at, edit answer in answers { answer = classify(inputs[at * width..(at + 1) * width]) }
    ns = min(ns, (Clock.monotonic() - start).micros() * 1000 / answers.size)
  }

  Timing { ns, answers }
}
