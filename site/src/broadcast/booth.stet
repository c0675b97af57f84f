// Decides who speaks and when, so that each caption can be read and no topic is worn out.
import ../rules/door { Offer }
import ../rules/units { ticks_per_second }
import ./coverage { Coverage }
import ./cues { Backlog, Cue, Topic }
import ./director { Director }
import ./ledger { FullTime }
import ./script { Line }

// Even urgent news leaves a caption up for this long.
const shortest_caption = 30

// News of one of the viewer's strangers is given within this long.
const longest_wait = 5 * ticks_per_second

data Mention { tick: Int, race_count: Int, times: Int }

pub type Booth {
  pub readonly caption: Line,
  since: Int,
  // The rest of the exchange that's under way.
  replies: List<Line>,
  mentions: Map<Topic, Mention> = Map(),
  // The chain that was last summed up, and how many had had the whistle when it was last announced.
  // Ticks wouldn't do, since a whistle can come on the same one as a caption.
  summed_up: Int? = none,
  whistled_count: Int = 0,
  // The offers of the viewer's strangers who are looking for a runner, and of those who have given
  // up and are yet to be named.
  looking: List<Offer> = [],
  gave_up: List<Offer> = [],
  // Whether a caption just for them is up, or the booth has been catching up ever since one was.
  is_behind: Bool = false,
  // A summing up that comes due meanwhile is given even if its card has gone.
  held_up: List<FullTime> = [],
}

pub fn Booth.new(now: Int) -> Booth {
  Booth { caption: script.welcome[0], since: now, replies: script.welcome[1..] }
}

// This has to see every step.
pub fn Booth.follow(edit self, covered: Coverage, gallery: Director) {
  @take_notes(covered)
  now = covered.plaza().now
  backlog = @backlog(covered)

  // Only one paused whistle after another could put a stranger's news off for so long.
  if now < @since + shortest_caption and time_left(backlog, now) > 1 { return }
  is_read = now >= @since + reading_time(@caption)
  is_news_due = gallery.featured is some(race) and cues.is_news_due(race)
  may_change_topic = is_read and @replies.is_empty() and not is_news_due

  // A chain is summed up only once, so routine news from the others doesn't cut that short. Those
  // who found nobody wait too, while there's still time for another caption before theirs.
  is_summing_up = not is_read and @mentions.get(:full_time)?.tick == @since
  can_wait = time_left(backlog, now) > shortest_caption

  for cue in cues.all(covered, gallery, backlog) {
    if is_summing_up and cue.topic is :broken | :passed_on | :wave | :arrival { continue }
    if is_summing_up and cue.topic == :found_nobody and can_wait { continue }
    if (cue.topic.is_urgent or may_change_topic) and @is_fresh(cue.topic, covered) {
      return @raise(cue, covered)
    }
  }

  @is_behind = false
  if is_read and not @replies.is_empty() { @speak_next(now) }
}

// Announces any new whistle at once, for a plaza whose clock has stopped.
pub fn Booth.cut_to_whistle(edit self, covered: Coverage, gallery: Director) {
  cue = cues.all(covered, gallery, @backlog(covered)).first_where(it => it.announces_whistle)
  @raise(cue else return, covered)
}

// How many ticks there are left in which to give the oldest news of a stranger.
fn time_left(backlog: Backlog, now: Int) -> Int {
  ticks = backlog.turns.map(offer => offer.since) + backlog.gave_up.map(offer => offer.until)
  (ticks.min() else now) + longest_wait - now
}

fn Booth.take_notes(edit self, covered: Coverage) {
  square = covered.plaza()

  // An offer that a runner or the whistle has ended is off the list before its time is up.
  @gave_up.append(@looking.filter(offer => offer.until == square.now))
  @looking = square.doors.filter_map(
    state => if state is :offered(offer) and offer.is_strangers_turn { some(offer) } else { none }
  )

  summary = @unsaid_summary(covered) else return
  if @is_behind and square.waiting_door() is none and not @held_up.has(summary) {
    @held_up.push(summary)
  }
}

fn Booth.unsaid_summary(self, covered: Coverage) -> FullTime? {
  if covered.chains.full_time?.chain == @summed_up { none } else { covered.chains.full_time }
}

fn Booth.backlog(self, covered: Coverage) -> Backlog {
  Backlog {
    turns: cues.turns_since(@mentions.get(:their_turn)?.tick else -1, covered),
    gave_up: @gave_up,
    summary: if @held_up.is_empty() { @unsaid_summary(covered) } else { @held_up[0] },
    is_whistle_news: @whistled_count < covered.chains.whistled.size,
  }
}

fn reading_time(line: Line) -> Int { ticks_per_second + line.text.size * 4 / 5 }

fn Booth.is_fresh(self, topic: Topic, covered: Coverage) -> Bool {
  latest = @mentions.get(topic) else return true
  if topic == :recovered and latest.race_count == covered.race_count { return false }
  covered.plaza().now >= latest.tick + topic.rest * ticks_per_second
}

fn Booth.raise(edit self, cue: Cue, covered: Coverage) {
  now = covered.plaza().now
  times = @mentions.get(cue.topic)?.times else 0
  @mentions[cue.topic] = Mention { tick: now, race_count: covered.race_count, times: times + 1 }
  if cue.topic == :full_time {
    @summed_up = @backlog(covered).summary?.chain
    if not @held_up.is_empty() { @held_up.remove(0) }
  }

  if cue.topic == :found_nobody { @is_behind = true }
  if cue.gave_up != "" { @gave_up.clear() }
  if cue.announces_whistle { @whistled_count = covered.chains.whistled.size }
  @replies = script.exchange(cue, times)
  @speak_next(now)
}

fn Booth.speak_next(edit self, now: Int) {
  @caption = @replies.remove(0)
  @since = now
}
