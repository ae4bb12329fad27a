fn names(line: Str) -> Text { read_line(line).map(chord_name).join(" ") }

test "a chord may be spelled any way, and is named as the page would" {
  expect names("| c | a#, Dbm  gb7 |bb bm Cb F♯m7♭5 |") == "C B♭ C♯m F♯7 B♭ Bm B F♯m7♭5"
  expect names("cm7, G#maj7, D#add9, a♯sus4, gm") == "Cm7 A♭maj7 E♭add9 B♭sus4 Gm"
  expect names("b B# e♯ F♭6 aadd9 abadd9 bbm7b5 bm7♭5") == "B C F E6 Aadd9 A♭add9 B♭m7♭5 Bm7♭5"
}

test "what's pasted may have tabs, line breaks and no-break spaces" {
  expect names("C\tAm\r\nF\u{a0}G\n") == "C Am F G"
}

test "the first word that can't be read is quoted, however many chords there are" {
  (line, word) = each(
    ("C Hm F X", "Hm"),
    ("CM7", "CM7"),
    ("C/E G", "C/E"),
    ("Bdim", "Bdim"),
    ("Cbb", "Cbb"),
    ("C m7", "m7"),
    ("CG", "CG"),
    ("C D E F G A B C D X", "X"),
    ("BB", "BB"),
    ("C#♭", "C#♭"),
    ("CSUS4", "CSUS4"),
    ("Cm7#5", "Cm7#5"),
    ("add9", "add9"),
    ("C ♭", "♭"),
    ("C,é|G", "é"),
    ("C🐟", "C🐟"),
  )

  expect read_line(line) fails Refusal.unreadable(quoted) and quoted == word
}

expect read_line("C D E F G A B C D") fails Refusal.too_many
expect read_line("") fails Refusal.no_chords
expect read_line(" | , ") fails Refusal.no_chords

test "a line is written with b and #" {
  expect write_line(read_line("c a# Dbm gb7 F♯m7♭5")) == "C Bb C#m F#7 F#m7b5"
}

test "each of the 108 chords comes back from a line, as it's shown and as the box writes it" {
  chord = Chord { root: each(0..12), quality: each(Quality.all) }
  expect read_line(chord_name(chord)) == [chord] and read_line(write_line([chord])) == [chord]
}

test "any chords come back from their line, with any separators" (chords: List<Chord>) {
  gap = each(" ", ",", "|", " |, | ")
  line = write_line(chords)
  for typed in [line, "{gap}{line.replace(" ", gap)}{gap}"] {
    match chords.size {
      0 => expect read_line(typed) fails Refusal.no_chords
      1..=8 => expect read_line(typed) == chords
      else => expect read_line(typed) fails Refusal.too_many
    }
  }
}

// This lists all that README.md's rules for typed chords allow, with none of the reader's code.
fn all_spellings() -> Map<Text, Chord> {
  kinds: List<(Str, Quality)> = [
    ("", :major), ("m", :minor), ("sus4", :suspended), ("maj7", :major_seventh),
    ("m7", :minor_seventh), ("7", :seventh), ("add9", :added_ninth), ("6", :sixth),
    ("m7b5", :half_diminished), ("m7♭5", :half_diminished),
  ]

  var spellings = Map<Text, Chord>()
  for key, letter in "C.D.EF.G.A.Bc.d.ef.g.a.b".char_list() {
    if letter == '.' { continue }
    for (sign, step) in [("", 0), ("b", 11), ("♭", 11), ("#", 1), ("♯", 1)] {
      for (kind, quality) in kinds {
        spellings["{letter}{sign}{kind}"] = Chord { root: (key + step) % 12, quality }
      }
    }
  }

  spellings
}

test "each of the 700 spellings is read, and no word that's one slip from them" {
  spellings = all_spellings()
  expect spellings.size == 700
  for word, _ in spellings {
    for slip in ["", "b", "♭", "#", "♯", "m", "M", "7", "H", "A", "/"] {
      for at in 0..=word.char_count() {
        head = word.first_chars(at)
        typed = "{head}{slip}{word[head.size..]}"
        expect read_chord(typed) == spellings.get(typed)
        expect read_chord(head) == spellings.get(head)
      }
    }
  }
}
