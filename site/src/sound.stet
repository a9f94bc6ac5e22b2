// A few plucked notes for each thing that happens.
import browser
import storage
import ./rules/race { Event }

// The notes are semitones from middle C.
pub table Tune | notes: List<Int>             | beat_seconds: F64 {
  start        | [0, 7, 12]                   | 0.12
  tug          | [7, 9]                       | 0.07
  pat          | [0, 0]                       | 0.1
  tickle       | [12, 14, 16, 19, 21]         | 0.045
  pick         | [16, 21]                     | 0.06
  offer        | [12, 7, 12, 7]               | 0.09
  gulp         | [-8, -12, -5]                | 0.08
  grumble      | [-15, -17]                   | 0.16
  warning      | [-3, 4, -3, 4]               | 0.13
  splash       | [16, 9, 4, -3, -8]           | 0.05
  leap         | [0, 4, 7, 12, 16, 19, 24]    | 0.06
  cheer        | [12, 14, 16, 19, 16, 21, 24] | 0.13
  arrival      | [-5]                         | 0.0
}

pub table tune_for(event: Event) -> Tune {
  :heeded(:left_ear) or :heeded(:right_ear) => :tug
  :heeded(:horns)                           => :pat
  :heeded(:tail)                            => :tickle
  :heeded(:peach)                           => :offer
  :ignored(_)                               => :grumble
  :picked                                   => :pick
  :fed                                      => :gulp
  :swept or :splashed                       => :splash
  :landed(:rat)                             => :cheer
  :landed(_)                                => :arrival
}

live setting = storage.slot("sound", true)
pub live is_on = @setting.value

pub fn toggle() { @setting.set(not @is_on) }

// A browser allows sound only after a click or a key press, so this is made for the first tune.
var audio: AudioContext? = none

pub fn play(tune: Tune) {
  if not @is_on { return }
  if @audio is none and window.supports("AudioContext") { @audio = AudioContext() }
  context = @audio else return
  for beat, note in tune.notes {
    pluck(context, note, context.current_time + F64(beat) * tune.beat_seconds)
  }
}

fn pluck(context: AudioContext, note: Int, at: F64) {
  tone = OscillatorNode(context, frequency: 261.63 * (F64(note) / 12.0).exp2(), type: :triangle)
  volume = GainNode(context)
  volume.gain.set_value_at_time(0.12, at)
  volume.gain.exponential_ramp_to_value_at_time(0.001, at + 0.7)
  tone.connect(volume)
  volume.connect(context.destination)
  tone.start(at)
  tone.stop(at + 0.7)
}
