// Watches the plaza, and keeps a race and a tape for each door that's held.
import ../rules/layout { DoorId }
import ../rules/plaza { Plaza, Step }
import ./race { Race, Result }
import ./records { RecordBook }
import ./tape { Recorder }

const results_kept = 100

pub type Coverage {
  recorder: Recorder,
  pub readonly races: List<Race> = [],
  // The latest ones, in the order that they ended.
  pub readonly results: List<Result> = [],
  pub readonly records: RecordBook = RecordBook(),
  pub readonly race_count: Int = 0,
}

pub fn Coverage.new(take square: Plaza) -> Coverage { Coverage { recorder: Recorder(square) } }

pub fn Coverage.plaza(self) -> read Plaza { @recorder.plaza }

// The race with this number, whether it's running or over.
pub fn Coverage.race(self, number: Int) -> Race? {
  if @races.first_where(it => it.number == number) is some(running) { return running }
  @results.last_where(filed => filed.race.number == number)?.race
}

pub fn Coverage.apply(edit self, step: Step) {
  @recorder.apply(step)
  for id in 0..layout.door_count { @follow(id) }
}

fn Coverage.follow(edit self, id: DoorId) {
  index = @races.find_where(running => running.hold.run.door == id)
  match (@recorder.plaza.doors[id], index) {
    (:held(hold), none) => {
      @race_count += 1
      @races.push(Race { number: @race_count, hold, lanes: [hold.run], clock: hold.run.started })
      @recorder.start_tape(@race_count)
    }
    (:held(_), some(at)) => bring_up_to_date(edit @races[at], @recorder.plaza)
    (:shut(_, ending), some(at)) => {
      ended = Race { ..@races.remove(at), ending }
      @file(ended)
    }
    else => {}
  }
}

fn bring_up_to_date(edit running: Race, square: Plaza) {
  running.clock = square.now
  for someone in square.people {
    :jogging(jog) = someone.role else continue
    is_new = jog.started == square.now and not running.lanes.has(jog)
    if is_new and jog.door == running.hold.run.door { running.lanes.push(jog) }
  }
}

fn Coverage.file(edit self, ended: Race) {
  filed = Result { race: ended, tape: Frozen.of(@recorder.stop_tape(ended.number)) }
  @records.submit(filed)
  @results.push(filed)
  if @results.size > results_kept { @results.remove(0) }
}
