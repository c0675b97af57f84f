// Replays. A tape is a copy of the plaza and the steps that it took next. Playing one takes those
// steps again, so a replay is the real thing, down to the last bystander.
import ../rules/plaza { Plaza, Step }
import ./evidence { can_follow }
import ./lineage { heeds_whistle, keeps_debts }

pub type Tape { pub readonly start: Plaza, pub readonly steps: List<Step> }

pub fn stepped(take square: Plaza, step: Step) -> Plaza {
  claim can_follow(old square, result)
  claim keeps_debts(old square, result)
  claim heeds_whistle(old square, result, step is :whistle)

  prove every id, state in square.doors {
    if state is :offered(offer) and offer.holder is :finisher(holder) {
      square.people[holder].role is :holding(held) and held == id
    }
  }

  square.apply(step)
  square
}

// The plaza that these steps lead to.
spec fn played(start: Plaza, steps: [Step]) -> Plaza {
  last = steps.last() else return start
  stepped(played(start, steps[..steps.size - 1]), last)
}

// What a tape shows: the plaza at its start, and after each of its steps.
pub spec fn Tape.frames(self) -> [Plaza] { frames_from(@start, @steps) }

spec fn frames_from(start: Plaza, steps: [Step]) -> [Plaza] {
  opaque

  claim result.size == steps.size + 1 and identical(result[steps.size], played(start, steps))
  claim every count in 0..=steps.size { identical(result[count], played(start, steps[..count])) }

  if steps.is_empty() { return [start] }
  frames_from(start, steps[..steps.size - 1]) + [played(start, steps)]
}

// The live plaza, and the tapes that are rolling, by their labels.
pub type Recorder { pub readonly plaza: Plaza, pub readonly rolling: Map<Int, Tape> }
  // At every step, each tape plays back to exactly the live plaza.
  claim every _, tape in @rolling { identical(played(tape.start, tape.steps), @plaza) }

pub fn Recorder.new(take square: Plaza) -> Recorder { Recorder { plaza: square, rolling: Map() } }

pub fn Recorder.apply(edit self, step: Step) {
  // What's already on a tape is never changed.
  claim every label, before in old @rolling {
    @rolling.get(label) is some(tape)
      and identical(tape.start, before.start)
      and identical(tape.steps, before.steps + [step])
  }

  claim every label, before in old @rolling {
    @rolling.get(label) is some(tape) and identical(tape.frames(), before.frames() + [@plaza])
  }

  claim identical(@plaza, stepped(old @plaza, step)) and can_follow(old @plaza, @plaza)
  claim keeps_debts(old @plaza, @plaza) and heeds_whistle(old @plaza, @plaza, step is :whistle)

  @plaza = stepped(@plaza, step)
  for _, edit tape in @rolling { tape.steps.push(step) }
}

pub fn Recorder.start_tape(edit self, label: Int) {
  claim @rolling.get(label) is some(tape) and identical(tape.frames(), [@plaza])

  @rolling[label] = Tape { start: @plaza, steps: [] }
}

pub fn Recorder.stop_tape(edit self, label: Int) -> Tape {
  claim identical(played(result.start, result.steps), @plaza)

  @rolling.swap_remove(label) else panic("no tape with this label is rolling")
}

pub type Playback { pub readonly tape: Tape, position: Size, pub readonly plaza: Plaza }
  // A replay shows the plaza as it was after that many of the tape's steps.
  claim @position <= @tape.steps.size
    and identical(@plaza, played(@tape.start, @tape.steps[..@position]))
  claim identical(@tape.frames().get(@position), some(@plaza))
  claim every method { identical(@tape, old @tape) and @position >= old @position }

pub fn Playback.new(tape: Tape) -> Playback { Playback { tape, position: 0, plaza: tape.start } }

pub fn Playback.is_over(self) -> Bool { @position == @tape.steps.size }

// Plays until the plaza's clock reads `tick`, or the tape runs out.
pub fn Playback.play_to(edit self, tick: Int) {
  while @plaza.now < tick and not @is_over() { @play_step() }
}

fn Playback.play_step(edit self) {
  step = @tape.steps[@position]
  @plaza = stepped(@plaza, step)
  @position += 1
}
