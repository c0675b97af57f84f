// Decides who speaks and when, so that each caption can be read and no topic is worn out.
import ../rules/units { ticks_per_second }
import ./coverage { Coverage }
import ./cues { Cue, Topic }
import ./director { Director }
import ./script { Line }

// Even urgent news leaves a caption up for this long.
const shortest_caption = 30

data Mention { tick: Int, race_count: Int, times: Int }

pub type Booth {
  pub readonly caption: Line,
  since: Int,
  // The rest of the exchange that's under way.
  replies: List<Line>,
  mentions: Map<Topic, Mention> = Map(),
  // The chain that was last summed up, and how many had begun by the last whistle to be announced.
  // Ticks wouldn't do, since a whistle can come on the same one as a caption.
  summed_up: Int? = none,
  begun_by_whistle: Int = 0,
}

pub fn Booth.new(now: Int) -> Booth {
  Booth { caption: script.welcome[0], since: now, replies: script.welcome[1..] }
}

pub fn Booth.follow(edit self, covered: Coverage, gallery: Director) {
  now = covered.plaza().now
  if now < @since + shortest_caption { return }
  is_read = now >= @since + reading_time(@caption)
  is_news_due = gallery.featured is some(race) and cues.is_news_due(race)
  may_change_topic = is_read and @replies.is_empty() and not is_news_due

  // A chain is summed up only once, so routine news from the others doesn't cut that short.
  is_summing_up = not is_read and @mentions.get(:full_time)?.tick == @since

  is_whistle_news = @begun_by_whistle < covered.chains.begun_by_whistle
  for cue in cues.all(covered, gallery, @mentions.get(:their_turn)?.tick else -1, is_whistle_news) {
    if is_summing_up and cue.topic is :broken | :passed_on | :wave | :arrival { continue }
    if (cue.topic.is_urgent or may_change_topic) and @is_fresh(cue.topic, covered) {
      return @raise(cue, covered)
    }
  }

  if is_read and not @replies.is_empty() { @speak_next(now) }
}

fn reading_time(line: Line) -> Int { ticks_per_second + line.text.size * 4 / 5 }

fn Booth.is_fresh(self, topic: Topic, covered: Coverage) -> Bool {
  latest = @mentions.get(topic) else return true
  if topic == :full_time { return @summed_up != covered.chains.full_time?.chain }
  if topic == :recovered and latest.race_count == covered.race_count { return false }
  covered.plaza().now >= latest.tick + topic.rest * ticks_per_second
}

fn Booth.raise(edit self, cue: Cue, covered: Coverage) {
  now = covered.plaza().now
  times = @mentions.get(cue.topic)?.times else 0
  @mentions[cue.topic] = Mention { tick: now, race_count: covered.race_count, times: times + 1 }
  if cue.topic == :full_time { @summed_up = covered.chains.full_time?.chain }
  if cue.announces_whistle { @begun_by_whistle = covered.chains.begun_by_whistle }
  @replies = script.exchange(cue, times)
  @speak_next(now)
}

fn Booth.speak_next(edit self, now: Int) {
  @caption = @replies.remove(0)
  @since = now
}
