// The music is her run: a plucked note on every other step, which climbs as she does.
import ./crossing { Crossing, Event }

// The five notes of the scale, in semitones above the first.
const pentatonic = [0, 2, 4, 7, 9]
const root_frequency = 293.66

// `degree` counts notes of the scale from the root, and `delay` is in seconds.
pub data Note { degree: Int, volume: F64, delay: F64 = 0.0 }

pub fn Note.frequency(self) -> F64 {
  semitones = @degree.floor_div(5) * 12 + pentatonic[@degree.floor_mod(5)]
  root_frequency * (F64(semitones) / 12.0).exp2()
}

pub fn notes_for(event: Event, crossing: Crossing) -> List<Note> {
  match event {
    :stepped(_) => footfall(crossing)
    :leapt => run_of_notes(4, 1, 4, 0.05, 0.07)
    :landed(_) => [Note { degree: -5, volume: 0.2 }, Note { degree: 3, volume: 0.1 }]
    :gathered(_) => run_of_notes(7, 2, 3, 0.08, 0.1)
    :fell => run_of_notes(5, -2, 6, 0.08, 0.1)
    :ended(:met) => run_of_notes(-5, 1, 18, 0.24, 0.11)
    :ended(_) => run_of_notes(-1, -1, 4, 0.4, 0.13)
    :fooled(_) => []
  }
}

fn footfall(crossing: Crossing) -> List<Note> {
  phrase = [0, 2, 1, 3, 0, 3, 2, 1]

  count = crossing.steps.size
  if count % 2 == 1 { return [] }
  climb = (-crossing.weaver.heading.sin() * 3.0).round().to_int_clamped(-3, 3)
  tune = Note { degree: 2 + climb + phrase[count / 2 % 8], volume: 0.08 }
  if count % 16 == 0 { [tune, Note { degree: -5, volume: 0.13 }] } else { [tune] }
}

fn run_of_notes(first: Int, step: Int, count: Size, gap: F64, volume: F64) -> List<Note> {
  List.filled_by(count, i => Note { degree: first + i * step, volume, delay: F64(i) * gap })
}

expect Note { degree: 3, volume: 1.0 }.frequency().is_near(440.0, 0.1)
expect Note { degree: -2, volume: 1.0 }.frequency().is_near(220.0, 0.1)
