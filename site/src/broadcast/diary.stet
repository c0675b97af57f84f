// Each person's latest jogs, and the holds that they were for. A door is always held in repayment
// of the holder's latest jog, so this is where the blame is traced.
import ../rules/cast { PersonId, crowd_size }
import ../rules/person { Role }
import ../rules/plaza { Plaza }
import ../rules/run { Run }
import ./race { Origin, Race }

const jogs_kept = 5

pub type Outcome = under_way | got_in | cut_off

// `hold` and `origin` are the number and the origin of the hold that they jogged for.
pub data Jog { run: Run, hold: Int, origin: Origin, outcome: Outcome = :under_way }

// A page for each person, with their newest jog first.
pub type Diary { pub readonly pages: List<List<Jog>> } where pages.size == crowd_size

pub fn Diary.new() -> Diary { Diary { pages: List.filled(crowd_size, List<Jog>()) } }

// The origin of a hold by this person, who's repaying their latest jog.
pub fn Diary.repayment(self, holder: PersonId) -> Origin {
  repaid = @pages[holder].first() else panic("a finisher has never jogged")
  Origin {
    chain: repaid.origin.chain,
    cause: repaid.hold,
    holders: [holder] + repaid.origin.holders,
  }
}

// Catches up with the latest step. `races` are those that are running after it.
pub fn Diary.follow(edit self, square: Plaza, races: [Race]) {
  claim every id, someone in square.people {
    is_written_up((old @pages)[id], @pages[id], someone.role, races)
  }

  for id, someone in square.people { write_up(edit @pages[id], someone.role, races) }
}

fn write_up(edit page: List<Jog>, role: Role, races: [Race]) {
  claim is_written_up(old page, page, role, races)

  was_jogging = page.first()?.outcome == :under_way
  match role {
    :jogging(run) => if not was_jogging {
      race = races.first_where(running => running.hold.run.door == run.door)
        else panic("someone is jogging to a door that isn't held")
      page.insert(0, Jog { run, hold: race.number, origin: race.origin })
      page.truncate(jogs_kept)
    }
    :finished(_) | :excused(_) => if was_jogging { page[0].outcome = :got_in }
    :strolling | :stranded(_) | :holding(_) => if was_jogging { page[0].outcome = :cut_off }
  }
}

// A new jog goes at the top, under the hold that's running at its door, and the oldest of six goes.
// Otherwise all that can change is that the newest gets its outcome.
pub spec fn is_written_up(before: [Jog], page: [Jog], role: Role, races: [Race]) -> Bool {
  opaque

  if before.first() is some(newest) and newest.outcome == :under_way {
    outcome: Outcome = match role {
      :jogging(_) => :under_way
      :finished(_) | :excused(_) => :got_in
      else => :cut_off
    }

    identical(page, [Jog { ..newest, outcome }] + before[1..])
  } else if role is :jogging(run) {
    any race in races {
      race.hold.run.door == run.door
        and identical(
          page,
          [Jog { run, hold: race.number, origin: race.origin }] + before[..min(before.size, 4)],
        )
    }
  } else {
    identical(page, before)
  }
}
