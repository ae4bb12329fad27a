// Chords as a person types them, on one line.
import unicode
import ./chord { Chord, PitchClass, Quality }
import ./progression { most_chords }
import ./spelling { chord_name, plain_chord_name }

pub type Refusal = unreadable(word: Text) | no_chords | too_many

// Every chord that the page can name can be typed, as it's shown or as the box writes it.
pub proof fn every_chord_comes_back(root: PitchClass, quality: Quality) {
  spec chord = Chord { root, quality }
  claim read_chord(chord_name(chord)) == chord by {
    cases root
    cases quality
  }

  claim read_chord(plain_chord_name(chord)) == chord by {
    cases root
    cases quality
  }
}

pub fn write_line(chords: [Chord]) -> Text { chords.map(plain_chord_name).join(" ") }

pub fn read_line(line: Str) -> List<Chord> fails Refusal {
  read_words(unicode.words(line.replace(",", " ").replace("|", " ")))
}

fn read_words(words: [Str]) -> List<Chord> fails Refusal {
  spec first_unreadable = words.first_where(word => read_chord(word) is none)
  claim succeeds == (first_unreadable is none and 1 <= words.size <= 8)
  claim if succeeds {
    result.size == words.size and every i, word in words { read_chord(word) == result[i] }
  }

  claim if fails why {
    match why {
      :unreadable(word) => first_unreadable == word
      :no_chords => words.is_empty()
      :too_many => first_unreadable is none and words.size > 8
    }
  }

  var chords = List<Chord>()
  for word in words {
    chords.push(read_chord(word) else fail Refusal.unreadable(word))
  }

  if chords.is_empty() { fail Refusal.no_chords }
  if chords.size > most_chords { fail Refusal.too_many }
  chords
}

// No kind of chord begins with a b, so one that follows the letter is always a flat.
fn read_chord(word: Str) -> Chord? {
  natural = try pitch_of(try word.get(0))
  (sharps, kind) = cut_accidental(word[1..])
  Chord { root: (natural + sharps).floor_mod(12), quality: try quality_of(kind) }
}

table pitch_of(letter: u8) -> PitchClass? {
  'C' or 'c' => 0
  'D' or 'd' => 2
  'E' or 'e' => 4
  'F' or 'f' => 5
  'G' or 'g' => 7
  'A' or 'a' => 9
  'B' or 'b' => 11
  else       => none
}

fn cut_accidental(text: Str) -> (Int, Str) {
  for (sign, sharps) in [("b", -1), ("♭", -1), ("#", 1), ("♯", 1)] {
    if text.strip_prefix(sign) is some(rest) { return (sharps, rest) }
  }

  (0, text)
}

fn quality_of(kind: Str) -> Quality? {
  Quality.all.first_where(quality => kind == quality.suffix or kind == quality.plain_suffix())
}
