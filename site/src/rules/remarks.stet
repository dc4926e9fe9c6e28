// What Mr. Plumley has to say about it all. He never says the same thing twice.
import ./jobs { Job }
import ./joint { step_seconds }
import ./room
import ./senses
import ./things { Kind }
import ./world { World }

pub type Mood = calm | blissful | startled

pub type Remark =
  | asking(Job)
  | thanking(Job)
  | dropped(Kind)
  | lifted(Kind)
  | scratched
  | prodded
  | leaned_on
  | expecting
  | rung_for

// The two lines of his speech bubble.
pub table words(remark: Remark) -> (Str, Str) {
  :asking(:itch)    => ("I have a small itch.", "No hurry at all.")
  :asking(:lamp)    => ("Might I have the", "light a little higher?")
  :asking(:hug)     => ("It has been rather", "a long week.")
  :asking(:tea)     => ("Is that my tea,", "all the way over there?")
  :asking(:soap)    => ("Please don't ask", "why the soap is here.")
  :asking(:hat)     => ("One really shouldn't", "wear a hat indoors.")
  :thanking(:itch)  => ("Aaaah.", "Worth every penny.")
  :thanking(:lamp)  => ("Much brighter.", "And hardly tilted.")
  :thanking(:hug)   => ("There, there.", "I'm fond of you too.")
  :thanking(:tea)   => ("Lovely.", "A faint note of brass.")
  :thanking(:soap)  => ("Well caught.", "I shall bathe later.")
  :thanking(:hat)   => ("And a very good", "afternoon to you.")
  :dropped(:teacup) => ("I wasn't thirsty.", "It was only Mother's.")
  :dropped(:lamp)   => ("Good. The floor", "was rather dark.")
  :dropped(:soap)   => ("I'm sure I shall", "find that with my foot.")
  :dropped(:hat)    => ("Never mind.", "It needed an outing.")
  :lifted(:teacup)  => ("Steady, now.", "It's quite hot.")
  :lifted(:lamp)    => ("Heavier than it", "looks, isn't it?")
  :lifted(:soap)    => ("Gently. It has", "escaped before.")
  :lifted(:hat)     => ("I feel a", "slight draft.")
  :scratched        => ("Ooh. Yes.", "Just there.")
  :prodded          => ("That is my face.", "An easy mistake.")
  :leaned_on        => ("Do make yourself", "comfortable.")
  :expecting        => ("I do like a doorbell", "that makes no noise.")
  :rung_for         => ("Ah, company at last.", "I shan't get up.")
}

pub table mood_of(remark: Remark) -> Mood {
  :thanking(_) or :scratched or :rung_for => :blissful
  :dropped(_) or :prodded                 => :startled
  else                                    => :calm
}

// He finishes a remark before he starts another, and then its bubble stays a little longer.
const speaking_seconds = 1.6
const bubble_seconds = 5.0

pub type Talk { said: List<Remark> = [], seconds_since: F64 = bubble_seconds }

pub fn Talk.new() -> Talk { Talk {} }

// Until something happens, he's making his `opening` remark.
pub fn Talk.current(self, opening: Remark) -> Remark? {
  latest = @said.last() else return opening
  if @seconds_since < bubble_seconds { latest } else { none }
}

// Thanks can't wait for him to finish.
pub fn Talk.say(edit self, remark: Remark) {
  @said.push(remark)
  @seconds_since = 0.0
}

pub fn Talk.step(edit self, scene: World, itch_share: F64) {
  @seconds_since += step_seconds
  if @seconds_since < speaking_seconds { return }
  if noticed(scene, itch_share).first_where(it => not @said.has(it)) is some(remark) {
    @say(copy remark)
  }
}

fn noticed(scene: World, itch_share: F64) -> List<Remark> {
  var remarks = List<Remark>()
  for kind in Kind.all {
    height = senses.height_of(scene, kind)
    if senses.is_aloft(scene, kind) {
      if height > 25.0 { remarks.push(:lifted(kind)) }
    } else if height < -60.0 {
      remarks.push(:dropped(kind))
    }
  }

  if 0.2 < itch_share < 1.0 { remarks.push(:scratched) }
  if senses.is_arm_on(scene, room.crown) { remarks.push(:leaned_on) }
  if senses.is_arm_on(scene, room.face) { remarks.push(:prodded) }
  remarks
}
