// Decides who speaks and when, so that each caption can be read and no topic is worn out.
import ../rules/units { ticks_per_second }
import ./backlog { Backlog, Bulletin, shortest_caption }
import ./coverage { Coverage }
import ./cues { Cue }
import ./director { Director }
import ./script { Line }

data Mention { tick: Int, race_count: Int, times: Int }

pub type Booth {
  pub readonly caption: Line,
  since: Int,
  // The rest of the exchange that's under way.
  replies: List<Line>,
  // By the name of the cue or the bulletin.
  mentions: Map<Text, Mention> = Map(),
  backlog: Backlog = Backlog(),
}

pub fn Booth.new(now: Int) -> Booth {
  Booth { caption: script.welcome[0], since: now, replies: script.welcome[1..] }
}

// This has to see every step.
pub fn Booth.follow(edit self, covered: Coverage, gallery: Director) {
  @backlog.take_notes(covered)
  now = covered.plaza().now

  // Only one paused whistle after another could put a stranger's news off for so long.
  if now < @since + shortest_caption and @backlog.time_left(now) > 1 { return }
  is_read = now >= @since + reading_time(@caption)
  is_summing_up = not is_read and @backlog.summed_up_at == @since
  if @backlog.take_next(covered, gallery, is_summing_up) is some(bulletin) {
    return @announce(bulletin, covered)
  }

  is_news_due = gallery.featured is some(race) and cues.is_news_due(race)
  may_change_topic = is_read and @replies.is_empty() and not is_news_due
  for cue in cues.all(covered, gallery) {
    may_speak = match cues.pacing(cue).urgency {
      :viewers_move => true
      :race_news => not is_summing_up
      :chat => may_change_topic
    }

    if may_speak and @is_fresh(cue, covered) {
      return @raise(cue.name, script.remarks(cue), covered)
    }
  }

  @backlog.note_lull()
  if is_read and not @replies.is_empty() { @speak_next(now) }
}

// Announces any new whistle at once, for a plaza whose clock has stopped.
pub fn Booth.cut_to_whistle(edit self, covered: Coverage, gallery: Director) {
  if @backlog.take_whistle(covered, gallery) is some(bulletin) { @announce(bulletin, covered) }
}

fn reading_time(line: Line) -> Int { ticks_per_second + line.text.size * 4 / 5 }

fn Booth.is_fresh(self, cue: Cue, covered: Coverage) -> Bool {
  latest = @mentions.get(cue.name) else return true
  if cue is :recovered and latest.race_count == covered.race_count { return false }
  covered.plaza().now >= latest.tick + cues.pacing(cue).rest * ticks_per_second
}

fn Booth.announce(edit self, bulletin: Bulletin, covered: Coverage) {
  @raise(bulletin.name, script.announcements(bulletin), covered)
}

// Each time that a topic comes up, it gets the next of its wordings.
fn Booth.raise(edit self, topic: Str, wordings: [List<Line>], covered: Coverage) {
  now = covered.plaza().now
  times = @mentions.get(topic)?.times else 0
  @mentions[topic] = Mention { tick: now, race_count: covered.race_count, times: times + 1 }
  @replies = wordings[times % wordings.size]
  @speak_next(now)
}

fn Booth.speak_next(edit self, now: Int) {
  @caption = @replies.remove(0)
  @since = now
}
