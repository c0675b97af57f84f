// The words. Marjorie calls the action. Des, who once held a door for eleven minutes, explains it.
import ../rules/cast { PersonId }
import ./backlog { Bulletin }
import ./cues { Cue }

pub table Speaker | title: Str {
  marjorie        | "Marjorie Plinth"
  des             | "Des Hinge"
}

pub data Line { speaker: Speaker, text: Text }

fn marjorie(text: Str) -> List<Line> { [Line { speaker: :marjorie, text }] }

fn des(text: Str) -> List<Line> { [Line { speaker: :des, text }] }

pub const welcome = marjorie(
  "Good afternoon from Courtesy Plaza, where three hundred people suspect nothing."
) + des("Perfect conditions, Marjorie. Dry paving, long sight lines, everybody well brought up.")

// The ways to give a bulletin, each of which is an exchange of one line or more.
pub fn announcements(bulletin: Bulletin) -> List<List<Line>> {
  match bulletin {
    :their_turn(gave_up, holders) => {
      (opening, who) = (found_nobody(gave_up), names(holders))
      [
        marjorie("{opening}Back to {who}, and it's now their turn to hold a door!"),
        des("{opening}{who} did the jog, and it's now their turn."),
      ]
    }
    :full_time(gave_up, summary, culprit, has_whistle) => {
      whistle = if has_whistle { "There's the whistle! " } else { "" }
      verdict = if culprit is some(thing) { "Oh, it's {thing.title}! And that's" } else { "That's" }
      figures = summary.figures.texts().join(", ")
      call = marjorie(
        "{found_nobody(gave_up)}{whistle}{verdict} full time for chain {summary.chain}: {figures}."
      )

      most = summary.most_put_upon else return [call + des("Nobody got in. One for the purists.")]
      who = cast.name(most.person)
      [
        call + des("And {who} did more of it than anyone, and will say that it was no trouble."),
        call + des("Spare a thought for {who}, who only came out for some air."),
      ]
    }
    :found_nobody(gave_up) => {
      opening = found_nobody(gave_up)
      [
        marjorie("{opening}All that jogging, and no one to pass it on to."),
        des("{opening}You can't make a runner, Marjorie. They have to be out there."),
      ]
    }
    :whistle => [
      marjorie("There's the whistle! Nobody has to pass it on.")
        + des("It never stops a jog, mind. Whoever has set off still has to get there."),
    ]
  }
}

fn found_nobody(strangers: [PersonId]) -> Text {
  if strangers.is_empty() { "" } else { "{names(strangers)} found nobody. " }
}

fn names(people: [PersonId]) -> Text { people.map(cast.name).join(" and ") }

// The ways to take up a cue.
pub fn remarks(cue: Cue) -> List<List<Line>> {
  match cue {
    :door_open(venue) => [
      marjorie("Movement at the {venue}! The door is open, and he is looking for someone."),
      des("That's the {venue} open. Lovely wrist. Now, who's he going to do it to?"),
    ]
    :start(who, distance) => [
      marjorie("Eye contact! {who}, from {distance}, and there is no getting out of this!"),
      marjorie("He's gone for {who}! At {distance}! That is barely the same postcode!"),
      marjorie("The smile, the nod, and {who} is away, with {distance} to go!"),
    ]
    :passed_on(who, holder, venue, distance) => [
      marjorie("{holder} is passing it on! The {venue}, for {who}, at {distance}!"),
      des("Held people hold people, Marjorie. {holder} has just done it to {who}."),
      marjorie("Over to the {venue}, where {holder} has found {who} at {distance}."),
    ]
    :wave(who) => [
      marjorie("Here's the wave! {who} is saying no, you go ahead!"),
      marjorie("The hand is up! {who} is trying to wave it off!"),
      des("Oh, don't try the wave. {who} is trying the wave."),
    ]
    :refusal(who, holder) => [
      des("Denied. {holder} insists. In forty years I have never seen that wave work."),
      des("And back comes the full sweep of the arm. There's no answer to that."),
      marjorie("Refused! And now {who} has to apologize for the wave as well."),
    ]
    :pack(others) => [
      marjorie("And {others} other people have decided that it was meant for them!"),
      des("I count {others} who weren't being looked at. Not one of them can risk it."),
    ]
    :arrival(who, time) => [
      marjorie("{who} is through in {time}, and says sorry! Magnificent."),
      marjorie("Home in {time}! A thank-you from {who}, and a small breathless laugh."),
      des("{time} for {who}. And still touched the door on the way in. That's class."),
    ]
    :broken(who, holder, culprit) => [
      marjorie("Oh, it's {culprit.title}! Eye contact is broken, and the door is shut!")
        + des("And {who} turned it straight into a stretch. Was never jogging. Never heard of it."),
      marjorie("Cut off by {culprit.title}! {holder} lets go, and is entitled to."),
    ]
    :record(who, category, mark) => [
      marjorie("That is a plaza record for {who}: {category}, {mark}."),
      des("One for the book, {who}: {category}, {mark}. The family will be mortified."),
    ]
    :wading(who) => [
      marjorie("{who} is in the fountain!")
        + des("Has to be. Go around, and it looks like you're not trying."),
      des("Straight through the water from {who}. Those were suede."),
    ]
    :sofa(who) => [
      marjorie("{who} has brought the sofa!")
        + des("And the one at the back hasn't been told why."),
      des("People say {who} should put the sofa down. Those people have never competed."),
    ]
    :dog(who) => [
      marjorie("{who}'s dog has sat down, and is continuing at the same speed."),
      des("A dog feels no obligation, you see. That's all drag for {who}."),
    ]
    :coffee(who, spills) => [
      marjorie("That's {spills} spills from {who}. It was a large when we came on air."),
      des("{spills} spills for {who}. Shedding weight. It's very modern."),
    ]
    :reading(who, winces) => [
      marjorie("We're getting {winces} winces from {who}, and it's still climbing."),
      des("{winces} winces. {who} will be thinking about this in bed for years."),
    ]
    :gait(who, gait) => [
      des("That's a textbook {gait} from {who}. You can't coach that. You shouldn't."),
      des("{who} favors the {gait}. It says hurry, without committing to it."),
    ]
    :lurking(who, venue) => [
      marjorie("{who} has no business whatever in the {venue}.")
        + des("So you get behind a newspaper and you wait. Basic lobbycraft."),
      des("{who} never wanted the {venue}. I had two fillings and a marriage that way."),
    ]
    :sneaking(who, venue) => [
      marjorie("And there goes {who}, out of the {venue} on tiptoe. We'll keep our voices down."),
      des("Lovely exit from {who}. Nobody saw that but us and the viewers."),
    ]
    :stampede(joggers) => [
      marjorie("{joggers} people are now jogging, and none of them is late for anything."),
      marjorie("{joggers} on the move! I have never seen consideration on this scale!"),
    ]
    :nobody_left => [
      marjorie("The finalists are at the doors, looking for somebody farther off.")
        + des("And there isn't anybody. They've run out of plaza. It comes to us all."),
    ]
    :recovered => [
      marjorie("Every door is shut, and peace returns. It will never be spoken of."),
      marjorie("And the plaza is calm again.") + des("All it takes is one door, Marjorie."),
    ]
    :theory => theories
  }
}

const theories: List<List<Line>> = [
  des("My theory is that the jog is slower than walking. It's a form of speech.")
    + marjorie("We have measured it, Des.")
    + des("Not emotionally."),
  des("It's all in the elbows. The legs are just somewhere to keep them."),
  des("I maintain that the balloon seller is being paid by someone.")
    + marjorie("By people who want balloons, Des."),
  des("The automatic door has produced a generation that can't look you in the eye."),
  marjorie("The statue, for new viewers, is our founder. His runner has yet to arrive."),
  des("That duck has been out for delivery since I turned professional.")
    + marjorie("We've been asked not to speculate about the duck."),
  des("Middle children go earliest. You can see it from up here.") + marjorie("You cannot."),
  des("Go back far enough and it's all one hold. Somebody started it, in a cave.")
    + marjorie("Caves didn't have doors.")
    + des("That's how good he was."),
  marjorie("One wince, remember, is saying “you too” to a waiter, at sea level."),
]
