// A shorthand for what was played. In "-:50 D5:30 Bb4@-30:200 /C5:90", there's a rest of 50 ms, 30
// ms of D5, 200 ms of a Bb4 that's 30 cents flat, and a slide of 90 ms through C5.
import math { tau }
import ./listings
import ./notes { Note, Role }
import ./sounds
import ./transcription { Event }
import ./tuning { Tuning }

data Played { pitch: Int?, ms: Int, is_slide: Bool }

fn read(shorthand: Str) -> List<Played> {
  shorthand.words().map(word => {
    (sound, some(ms)) = word.cut(':') else panic("each word has a length")
    (name, cents) = sound.trim_prefix("/").cut('@')
    Played {
      pitch: if name == "-" {
        none
      } else {
        100 * listings.note_number(name) + number(cents else "0")
      },
      ms: number(ms),
      is_slide: sound.starts_with("/"),
    }
  })
}

fn number(text: Str) -> Int { text.to_int() else panic("that isn't a number") }

// The report that would list it exactly, with A at 440 Hz and ornaments under 70 ms.
pub fn events(shorthand: Str) -> List<Event> {
  var all = List<Event>()
  for played in read(shorthand) {
    start = all.last()?.end else 0
    role: Role = if played.is_slide { :slide } else if played.ms < 70 { :ornament } else { :main }
    note = played.pitch.map(pitch => Note { tuning: Tuning(pitch, 0), role })
    all.push(Event { start, end: start + played.ms / 5, note })
  }

  all
}

// Plays it at 8000 samples a second, on a fiddle whose A is at `a_hertz`, as whole numbers. Tests
// expect exact reports of these very samples. A `sounds.Player` can't stand in, since its wave is
// one sample behind, which can move a note's start by a frame.
pub fn samples(shorthand: Str, a_hertz: F64 = 440.0) -> Text {
  var out = "", phase = 0.0
  for played in read(shorthand) {
    pitch = played.pitch else {
      out.add("0\n".repeat(8 * played.ms))
      continue
    }

    hertz = a_hertz * (F64(pitch - 6900) / 1200.0).exp2()
    for _ in 0..8 * played.ms {
      phase += tau * hertz / 8000.0
      var sample = 0.0
      for index, strength in sounds.bowed {
        multiple = F64(index + 1)
        if multiple * hertz < 3600.0 { sample += strength * (multiple * phase).sin() }
      }

      out.add("{(300.0 * sample).round()}\n")
    }
  }

  out
}
