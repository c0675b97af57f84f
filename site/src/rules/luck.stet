// Chance without state. The same question always gets the same answer, so a replay that starts
// from a copy of the plaza meets the same luck.
pub data Luck { bits: u32 }

pub fn Luck.mixed_with(self, number: Int) -> Luck {
  var bits = (@bits ^ u32.wrap(number)) *% 0x9e3779b1 +% 0x7f4a7c15
  bits = (bits ^ (bits >> 16)) *% 0x85ebca6b
  bits = (bits ^ (bits >> 13)) *% 0xc2b2ae35
  Luck { bits: bits ^ (bits >> 16) }
}

// Each `question` has an answer of its own.
pub fn Luck.between(self, question: Int, low: F64, high: F64) -> F64 {
  low + (high - low) * F64(@mixed_with(question).bits) / 4294967296.0
}

pub fn Luck.chance(self, question: Int, odds: F64) -> Bool { @between(question, 0.0, 1.0) < odds }

pub fn Luck.below(self, question: Int, count: Int) -> Int {
  require count > 0
  claim 0 <= result < count

  Int(@mixed_with(question).bits) % count
}

pub fn Luck.pick<T: Copy>(self, question: Int, choices: [T]) -> T {
  choices[@below(question, choices.size)]
}

test "luck is spread evenly" {
  var counts = [0; 4]
  for i in 0..4000 { counts[Luck { bits: 1 }.mixed_with(i).below(0, 4)] += 1 }
  expect counts.all(count => 900 < count < 1100)
}
