// Every line has the same meter, anapestic tetrameter:
//
//     keep UP-right, my FRIEND, when you HEAR me play MET-al

// Whether these syllables make a whole line. Each is true if it takes a beat.
pub fn scans(stresses: [Bool]) -> Bool {
  claim result == is_tetrameter(stresses)

  // A line never stumbles: between two beats there are at least two light syllables.
  claim if result {
    every i in 0..stresses.size {
      every j in 0..i {
        if stresses[i] and stresses[j] { i - j >= 3 }
      }
    }
  }

  first = stresses.find(true) else return false
  if first > 2 or not (10 <= stresses.size - first <= 11) { return false }
  every i in first..stresses.size { stresses[i] == ((i - first) % 3 == 0) }
}

// Up to two light syllables come before the first beat.
pub spec fn is_tetrameter(stresses: [Bool]) -> Bool {
  has_beats_from(stresses, 0) or has_beats_from(stresses, 1) or has_beats_from(stresses, 2)
}

// There are just four beats, three syllables apart, and at most one syllable follows the last.
spec fn has_beats_from(stresses: [Bool], first: Int) -> Bool {
  first + 10 <= stresses.size <= first + 11 and every i in 0..stresses.size {
    stresses[i] == (i == first or i == first + 3 or i == first + 6 or i == first + 9)
  }
}

// How far a line has come, so that a search can drop it at its first wrong syllable.
pub type Progress { beats: Int = 0, light_since_beat: Int = 0 }

pub fn Progress.new() -> Progress { Progress {} }

// Returns none if no line that scans can go on with these syllables.
pub fn Progress.after(self, stresses: [Bool]) -> Progress? {
  var beats = @beats, light = @light_since_beat
  for is_beat in stresses {
    if is_beat {
      if beats > 0 and light != 2 { return none }
      beats += 1
      light = 0
    } else {
      light += 1
      if light > (if beats == 4 { 1 } else { 2 }) { return none }
    }
  }

  Progress { beats, light_since_beat: light }
}

pub fn Progress.is_whole_line(self) -> Bool { @beats == 4 }
