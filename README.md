# A Chord of Snappers

A school of fish sings one note until your looping divers split it, and every separate group takes another note of the chord. The page makes its own sound, and weaves what it sings into a braided score.

It's written in Stet, whose pages are experimental, and it has only been tried in Chromium.

## Using it

- Press **Listen**. Headphones are best, since each group is heard from its own side.
- **Draw a loop** in the sea, and a diver swims it. There can be five. Drag a numbered buoy to move a route, or focus it and use the arrow keys. To draw with the keys, press Tab until a pen appears in the sea.
- **Pick a chord** above the score to rewrite it, or drag its handle to move it. There can be eight.
- **Type chords** lets you type or paste them all on one line, such as `C Am7 | Bb F#m7b5`. Enter applies it, and Escape leaves your chords as they were.
- **From the start**, or the key S, plays your piece from its beginning.
- **Scenes** has pieces to start from. The link button copies a link to yours, and **Save score** downloads a picture of the score's last eight lines.
- **Save recording** downloads your piece as a WAV, for a film or a player, or as a MIDI file, for a sequencer. Choose how many times it goes through the chords. While it's being made you can carry on composing, and the same button shows its progress and cancels it.

Your piece is kept in the browser, and changes can be undone. Opening someone's link doesn't replace your piece until you change theirs. A piece that a link or a scene has replaced is listed under **Scenes**, from where you can open it again, or remove it with the bin beside it. The arrow keys reach both. Press `?` for the keys.

    stet run --watch    # serves it at http://127.0.0.1:8080
    stet prove          # proves the claims
    stet test --scripts # runs the tests, which need Node 22.15 or later, and Chromium
    stet release        # writes the site to site/dist, which needs https for its sound

## The rules

The brief leaves open just what a split is, so these are the page's answers.

- A **cluster** is a chain of fish that are close together right now. They have to come closer to join one than they have to go to leave it.
- A **group** is what sings. Clusters that meet are one group at once. One that breaks away counts toward the group it left until none of its fish has met any other for a full beat. One fish is enough for a group.
- A group's **main body** is the cluster that has most of its fish. Fish that have broken away join any main body that they meet, even a smaller one, and it keeps its voice. If a main body joins another group, any fish that have just broken away from it keep their group's voice.
- The largest group takes the root at once, and keeps it in a tie. So the root may change hands twice in a beat.
- **No note of the chord goes unsung while two groups sing another.** A note here means its name, in any octave, and "first" goes by the order of the chord's places.
  - A new voice takes the first note that nobody sings, in its lowest place. If all are sung, it takes the first free place.
  - If a reunion or a change of chord leaves a note unsung while another is doubled, the doubling voice in the latest place moves to the first unsung note, in its lowest place. That repeats as needed, by the end of that step, or of the next for an edit. A voice that's born in that step chooses first.
  - Otherwise a voice keeps its place unless it takes the root. With over seven groups, some may share a pitch, and one that's past the seventh place moves into the first of the seven that comes free.
- **A voice is heard for at least a beat.** If its group ends sooner, it's **held** until it's a beat old, with its bell ringing on, at its last loudness and side. It sings its last place in whatever chord is current, even if a newer voice takes that place, and then slides to the group that its fish have joined. The beat is the sea's, so it follows the tempo and stops for Pause, and a new performance ends the wait. This is only in the sound: a held voice isn't in the list or the braid.
- A group's size sets its bell's loudness as it does its note's, so 1 fish is 18 decibels quieter than 64.
- The echo is faint, since with a louder one, a group on one note could be louder than twice the fish on another.
- **The chord that's playing plays on** from the same beat when it's moved, or when another is moved, added or removed. That includes by Undo, by Redo, from another tab and while paused. After it comes whichever chord now follows it.
- If the playing chord is itself removed, the next takes over from the same beat. If it was the last, the chords begin again. Undo then puts the chord back without returning to it, since another is now playing.
- **When an edit makes the chords begin again,** the first is at once the playing one, on its first beat, and the braid carries on from a new line. The row shows that even while paused, and further edits treat it like any playing chord.
- The score has a line for each time through the chords. If the playing chord's place in the row changes, the braid carries on under it on a new line, so a saved score has the chords in the order that they were sung.
- **A saved score names every chord in its braid,** whole, in the order sung, and clear of the other names and the picture's edge. A name moves aside if it has to, with a line to where its chord began, and a line's names shrink if that isn't enough.
  - There's one limit. If a playing chord was rewritten more than once, in its editor or by typing over it, and the names don't fit before the next chord, those sung most briefly, going by their length in the braid, are left out, until they fit or two are left.
- **An earlier piece stays until you remove it,** and confirm that. Undo doesn't bring it back. Removing it leaves the piece that's playing alone, so if they're the same, it's kept again when something replaces it. That includes Undo or Redo bringing back another piece, while undoing an ordinary edit adds nothing to Scenes. Pieces that can't be read are announced at each visit until they're removed too, by the last item under Scenes.
- **A saved piece is never lost to a scene, a link or an earlier piece,** nor to undoing or redoing their opening. If there's no room to keep it under Scenes, it stays saved as it was, and a reload returns to it. The other piece opens and can be changed, and the page says that it isn't being saved.
  - Once there's room, the next change saves both, and any other piece that was replaced meanwhile. Until then those are listed under Scenes, and the page warns that a reload would lose them.
  - Going back to the saved piece, by Undo or from Scenes, takes no room. Removing it from Scenes lets the other be saved in its place.
  - If a piece's last changes couldn't be saved, it's kept both with and without them.
- Earlier pieces have no names, and may look alike in the list. The score and Undo last only as long as the tab, and a scene or a link begins a new score.
- The way back from a link is the browser's Back, and a link ends Undo.
- Changes of tempo with no other edit between them are undone together.
- A very long route is simplified.
- **From the start** begins a new performance and a new score, just as the piece's link would. It leaves the piece, Undo, the earlier pieces, Pause and Mute as they are.
- **On any screen of at least 320 by 320,** by touch or mouse, every diver's lap, Reverse and Remove can be seen and used, and every voice can be read. The page and the two lists scroll if they need to. A narrow screen may clip the longest names on the page.

### Typed chords

- **Type chords** opens a box with the piece's chords on one line, with b and # for flats and sharps. The line wraps where the box is too narrow for it, and it's selected, so that a paste replaces it. Enter or Apply makes it the piece's chords and closes the box. Escape, Cancel or a click outside changes nothing.
- Any number of spaces, commas and bar lines (|) separate chords. A pasted tab, line break or no-break space counts as a space.
- A chord is a letter from A to G in either case, then at most one of b, ♭, # and ♯, then its kind: nothing for major, or exactly m, sus4, maj7, m7, 7, add9, 6, m7b5 or m7♭5. The page spells it as usual, so A# shows as B♭.
- **A line is refused whole** if it has any other word, no chords, or more than eight. The box keeps the text, and says why until that's changed. If any word can't be read, it quotes the first such, however many chords there are.
- Applying is one edit, and leaves the divers, the tempo and the chords' length alone. Applying the chords that the piece has at that moment, however they're spelled, is no edit at all.
- **A chord that's still in the line counts as moved,** so if it's playing, it plays on. Repeats of a chord are told apart by their neighbors, and then by their places, so a line with fewer repeats may drop the playing one. A retyped chord is a new chord. If the playing chord is gone, whichever now has its place in the row takes over from the same beat, and if none has, the chords begin again.
- The sea plays on while the box is open, and no key in it is a shortcut. If another tab changes the piece meanwhile, the text stays.

### Recordings

- **A recording is the piece as it was when you confirmed, performed from the start.** It sings the page's notes at the page's times, held voices included. Nothing that you do afterward changes it, and making it changes neither the piece nor the performance that's playing.
- It goes through the chords from once to as many times as fit in five minutes, not counting the WAV's fade. If another tab lengthens the piece while you're choosing, a choice that no longer fits becomes the most that does.
- One is made at a time. One that's cancelled or fails downloads nothing, and a failure is announced.
- Whatever changes in the step in which a chord begins falls exactly on that chord's first beat, in both kinds of file. The step in which the last chord ends is left out, so no other chord begins.
- **The WAV** is stereo, 48 kHz and 16 bits, and has the page's own sound with its echo. After the last chord, the voices keep their last notes and fade to silence over four seconds. Its peak is 1 decibel below full scale.
- **The MIDI file** is of type 1, in 4/4 at the piece's tempo. Its first track has no notes, and has a marker for each chord, with b and # for flats and sharps. Every note belongs to every chord that it sounds under.
  - Each place that's ever sung has a track, named "Root", "Part 2" and so on, with Choir Aahs on a channel of its own, never 10. Places past the fifteenth are left out, and the page says so if any were.
  - A track sounds while any voice has its place, even a held one. A note lasts as long as the track keeps its pitch, even across a change of chord, and its velocity is 100. There are no bells or slides.
  - Expression (controller 11) is 127 times the fourth root of the voice's share of the school, and pan (controller 10) runs from 1 through 64 to 127. Both are set before a note starts, and follow it.
  - Two voices in one place make one note, and the larger sets both controllers. In a tie, a voice that still has its group comes before one that's held.

### Proved

The sea moves in steps, 30 a second. These rules hold at every step of every piece, wherever the fish have swum. They're claimed in site/src/performance.stet, and nothing but a step may change who has which place in the chord.

- **Every fish counts toward exactly one group.** Each group has one voice, whose size is the number of its fish, and the sizes add up to 144. The school begins as one group.
- **The clusters are the chains of close neighbors,** found afresh at each step. Fish in one cluster are always in one group.
- **A split earns a voice only after a full beat.** No fish in a new voice has shared a cluster with a fish outside it at any step of the last beat, even if the tempo has changed.
- **A clean split waits no longer than that.** If some fish of one group have met no others for a beat, they get a group of their own, unless they're the largest part of the old one. The wait can be longer for fish that have swum with another group's in that beat.
- **A group only ends when its main body meets another's,** and a fish only changes to a group that's already there by meeting it.
- **Every voice is given a note of the current chord,** whether it's new or old. The largest group is given the root, and no other group is. Up to seven groups never share a pitch, though a held voice may share one with them.
- **No note of the chord is unsung while two groups sing another,** at the end of any step.
- **The root stays where it is in a tie.** Any other voice changes its place for only three reasons: to take the root, to move into the first seven places, or to leave a doubled note for one that would be unsung.
- **A voice whose group has ended is held until it's a beat old,** and no longer. It keeps its last size, side and place, and is given the current chord's note for that place.
- **Rearranging the chords never cuts off the one that's playing.** If it's still in the piece, it keeps its beat, plays to its end and leads to the chord that's now after it. That it's still known as the same chord after a drag, Add chord or Remove chord is only tested.
- **The playhead is always in one of the chords, and a step carries on from just where it is.** An edit leaves it the same share of the way through a chord, unless the playing chord and its place in the row have both gone. Then it's at the start of the first. That the row shows the playhead's beat while paused is only tested.

These are claimed in site/src/audio.

- **The synth is told just those voices,** held ones included, with their notes and sizes, and the playhead's beat. Each gets a singer that aims at its note, and a new singer starts right on it.
- Working out the voices' notes, passing them to the singers and making the synth's samples never panic.

This is claimed in site/src/score/heading.stet.

- **The names over a line of the saved score get places that are in order,** and that overlap neither each other nor the line's ends. Which chords are named, how wide a name is, and painting it in its place are only tested.

These are claimed in site/src/shelf.stet.

- **Adding a piece to the earlier pieces never drops another,** and it's only left out if it's one of the scenes.
- **Removing one leaves the others, in order.**

That your work is safe isn't proved. It's only tested that the page adds your piece when it's replaced, saves the list and reads it back, and drops nothing without your yes. test/storage.mjs tries that at random in Chromium's own storage, as the room in it comes and goes.

These are claimed in site/src/music and piece.stet, and the last in views/typing.stet.

- **Every chord that the page can name is read back as the same chord,** whether it's spelled as it's shown or with b and #. The other spellings, and which words can't be read, are only tested.
- **A line's words are accepted just when there are one to eight and each can be read,** and give their chords in order. A refusal has the right reason, and names the first word that can't be read. Splitting the line into words is only tested.
- **Applying a line gives the piece just its chords,** and leaves the divers, the tempo and the chords' length. A refused line, or one with the same chords, leaves the piece exactly as it was. That the page then has nothing to undo is only tested.
- **A playing chord plays on if the line has it at least as many times as the piece did.** If the line has fewer, the playing one may be the one that's dropped. Which repeat is which is only tested.
- **The box can't reach** the browser's storage or replace its address, except by applying a line. That only Enter and Apply do that is tested.

These are claimed in site/src/recording, and the last in views/recording.stet.

- **The most times that a piece can be recorded** is at least one, and is just as many as fit in five minutes.
- **A recording's sea moves just as the page's does from the start.** At each step it has the voices that the page's synth would be told of, held ones included.
- **At each step, each of the fifteen MIDI parts gains just the note that's sung from its place,** and any later place is noticed.
- **Every MIDI note belongs to every chord that it sounds under,** and ends with the last chord at the latest.
- **Making a recording can't reach** the browser's storage or replace its address, which is where the piece is, and can't restart or pause the performance.

The files themselves are only tested: that they're of the piece that you confirmed, that their notes start and end at the page's times, a MIDI file's bytes, and all of a WAV's sound.

### Where the proofs stop

The proofs take these from the code, and tests hold each to an answer that was worked out by hand.

- How close two fish have to be to count as neighbors.
- How many steps make a beat, and that the page takes 30 steps a second.
- Where a group is, and the loudness and stereo place that its size and position give it.
- How long a chord lasts and which of its beats is current, and that the chords have their textbook notes and names.

They don't cover the page's own state, which calls the step, passes on each edit and keeps the synth told, or the samples that a singer makes. A step that panicked would stop the sea, and that none does is only tested, on generated pieces.

### Checked as it runs

A piece from a link or from the browser's storage is refused unless it keeps its type's rules, such as five divers at most, one to eight chords and routes that lie in the sea. If the saved piece is refused, the page says so, and opens on the first scene.

Each earlier piece is read by itself. If one is refused, the page says so, its text is kept, and the others stay listed. If the list itself can't be read, the page says that too, and the next save sets its text aside under the key "shelf.unread".

### Only tested

- How the fish swim, and that an empty sea brings them back to unison. Which group carries on at a reunion, which place a new voice takes, and which doubling voice moves to which note. Which group a voice slides to. That fish who lose their voice aren't given a new one within the beat.
- That a diver's path is closed and stays in the sea.
- The synth's samples, which are measured for pitch, loudness, stereo place, brightness, bells, slides and clicks. A voice is born on its note, but it passes through others as it slides to a new chord, a new place in the chord or a reunion.
- What reaches the speakers from the built page. test/harmony.mjs hears the notes of up to three voices, their sides and loudness, the beat and the volume. test/listen.mjs hears that Pause, Mute, no volume and a hidden tab are silent. test/echo.mjs measures that the echo moves no note to one side, and keeps their levels within 3 decibels of each other. Nobody has judged the sound by ear.
- A MIDI file's tracks, markers, controllers and bytes, that a note is unbroken while its pitch lasts, and that no sliver is left at a chord. The tests read the file back, and compare it with the page's performance at every step. It hasn't been opened in a sequencer.
- A WAV's samples, which are compared with the synth's and a plain sum of their echoes, and measured for notes, sides, peak and fade. The page's files are compared byte for byte with those.
- That a recording shows its progress, can be cancelled, announces a failure and carries on in a hidden tab. test/recording.mjs tries those in the built page, where five minutes of WAV take about 6 seconds and 200 MB on a desktop. No real phone has been tried.
- All that the page shows and does: its layout at 70 sizes of screen, the lists, the sea, the braid, From the start, the box for typing chords, drawing by pointer or by keys, undo, saving and links. test/score.mjs reads the braid and the chords' names back from a saved picture, test/names.mjs does so with chords that are rewritten at random, and test/typing.mjs pastes a megabyte into the box and hears the chord that it applies.

Several of these follow the first scene's performance, so retuning the school will change what they expect.

## The code

| In site/src | |
|-|-|
| sea/ | Routes, and how the school swims |
| groups/ | Which fish count as a group |
| music/ | Chords, how they're typed, time, and who sings what |
| piece.stet, shelf.stet | What a person composes, and their earlier pieces |
| performance.stet | One step of playing a piece |
| audio/ | The synth, a plain function that runs on the audio thread, and its echo |
| recording/ | Performing a piece into a MIDI file or a WAV. It runs in a worker, and the WAV as Wasm |
| score/, paint/ | The braid, and all that's painted on a canvas |
| app.stet, state/, views/ | The page's vars and markup. Nothing else has any |

It uses Stet's look, icons, sortable, undo, menus, dialog, toasts, tooltips and shortcuts. It leaves out extra/data_table, since the voices and the divers are a few live meters and controls, with nothing to sort or filter. It leaves out extra/panes and extra/gestures too, since the layout is fixed and the sea is never panned or zoomed. Type chords doesn't use combobox or its MultiSelect, since a line is plain text that's taken or refused whole, with nothing to pick. The warning that something isn't saved is no toast, since it has to go as soon as there's been a save, and only a toast with an extra button can be taken back.
