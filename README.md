# A Chord of Snappers

This web page is for composing slow music. A school of 144 fish sings one note until your looping divers split it, and every separate group then takes another note of the chord. You write the chords and draw the divers' routes. The page makes its own sound, weaves what it sings into a braided score, and can save it as a WAV or a MIDI file.

It's written in Stet, whose pages are experimental, and it has only been tried in Chromium.

## Starting it

You need Stet, and Node 22.15 or later. Run this in the project's folder, and open http://127.0.0.1:8080.

    stet run --watch

## An example

Wear headphones, since each group is heard from its own side.

1. Open **Scenes**, and choose **Still Water**. The sea has no divers, and the chords are C, Am, F and G.
2. Press **Listen**. The whole school sings the chord's root, and a bell marks each beat.
3. Press **Type chords**, type `Dm7 G7 Cmaj7`, and press Enter. Those three chords now stand above the score.
4. Press **Add diver**. A diver begins to swim a long, flat loop through the middle of the sea.
5. Press **From the start**, which is the button before Pause. From here the piece plays the same way every time, as this table shows.

| Seconds | What you see | What you hear |
|-|-|-|
| 1 | All 144 fish are red, and Voices says "Unison on Dm7". | They sing D3. |
| 4 | The diver has cut off 13 fish, which have turned gold. A gold plait has left the red one in the score. | They sing a quiet F4 on the left, and the rest sing D3 on the right. |
| 7 | Another 13 have broken away, and turned turquoise. | They add C4. |
| 9 | The second chord is playing, and Voices says "3 groups on G7". | The three voices have moved to G2, B3 and F4. |
| 10 | The turquoise fish have rejoined the red ones. | Their F4 slides down to G2. |

6. Press **Save recording**. The page says "It lasts 0:24, and then fades for 4 seconds." Press **Save**, and the browser downloads a-chord-of-snappers.wav, which plays the same performance for 28 seconds.

Next, draw a loop in the sea for another diver, or drag a numbered buoy to move its route. With the keys, Tab reaches a pen in the sea, and the arrows move the pen or a buoy. Pick a chord to rewrite it, or drag its handle to move it. The link button copies a link to your piece, and **Save score** downloads a picture of the score. Press `?` for the shortcuts.

## The rules

A voice's place in the chord is its **seat**, which is also what the code calls it. The first seat has the root. A chord's **place in the row** is its order among the piece's chords, and a voice's stereo position is its **side**. A **note** is a name such as E, in any octave, and a **pitch** is one such as E4.

### Fish and groups

- The sea moves in **steps**, 30 a second.
- A **cluster** is a chain of fish that are close together right now. They have to come closer to join one than they have to go to leave it.
- A **group** is what sings, and one fish is enough. Clusters that meet are one group at once. One that breaks away counts toward the group it left until none of its fish has met any other for a full beat.
- A group's **main body** is the cluster that has most of its fish. Fish that have broken away join any main body that they meet, even a smaller one, and it keeps its voice. If a main body joins another group, any fish that have just broken away from it keep their group's voice.

### Voices

- The largest group takes the root at once, and keeps it in a tie. So the root may change hands twice in a beat.
- **No note of the chord goes unsung while two groups sing another.** "First" goes by the order of the seats.
  - A new voice takes the first note that nobody sings, in its lowest seat. If all are sung, it takes the first free seat.
  - If a reunion or a change of chord leaves a note unsung while another is doubled, the doubling voice in the latest seat moves to the first unsung note, in its lowest seat. That repeats as needed, by the end of that step, or of the next for an edit. A voice that's born in that step chooses first.
- With over seven groups, some may share a pitch, and a voice that's past the seventh seat moves into the first of the seven that comes free. Otherwise a voice keeps its seat, unless the root changes hands.
- **A voice is heard for at least a beat.** If its group ends sooner, it's **held** until it's a beat old, with its bell ringing on, at its last loudness and side. It sings its last seat's pitch in whatever chord is current, even if a newer voice takes that seat, and then slides to the group that its fish have joined. That beat follows the tempo and stops for Pause, and a new performance ends it. A held voice isn't in the list or the braid.
- A group's size sets the loudness of both its note and its bell, so 1 fish is 18 decibels quieter than 64. The echo is faint, so that it can't make one group louder than twice the fish on another note.

### Editing a piece

- A piece has up to five divers, and from one to eight chords. A very long route is simplified.
- **After an edit, the first of these that applies says which chord is playing.** That includes typing, Undo, Redo and another tab's edits, even while paused.
  1. If the playing chord is still in the row, it plays on from the same beat, and leads to whichever chord now follows it.
  2. If it was removed or rewritten, the chord that now has its place in the row takes over from the same beat. That one is then the playing chord, so Undo puts a removed chord back without returning to it.
  3. If no chord has that place in the row, the chords begin again at once, on the first beat of the first.
- If the chords' length changes, the playing chord stays the same share of the way through.
- Changes of tempo with no other edit between them are undone together, and so are one route's moves by the arrow keys. Undo lasts only as long as the tab.
- **From the start,** or the key S, only begins a new performance and a new score, just as the piece's link would.

### Typing chords

- **Type chords** opens a box with the piece's chords on one line, with b and # for flats and sharps. The line wraps if it has to, and it's selected, so that a paste replaces it. Enter or Apply applies it and closes the box. Escape, Cancel or a click outside abandons it.
- Any number of spaces, commas and bar lines (|) separate chords. A pasted tab, line break or no-break space counts as a space.
- A chord is a letter from A to G in either case, then at most one of b, ♭, # and ♯, then its kind: nothing for major, or exactly m, sus4, maj7, m7, 7, add9, 6, m7b5 or m7♭5. The page spells it as usual, so A# shows as B♭.
- **A line is refused whole** if it has any other word, no chords, or more than eight. The box keeps the text, and says why until that's changed. If any word can't be read, it quotes the first such, however many chords there are.
- Applying a line is one edit, of the chords alone. Applying the chords that the piece has at that moment, however they're spelled, is no edit at all.
- A chord that's still in the line counts as moved, and a retyped chord is a new one. Repeats of a chord are told apart by their neighbors, and then by their places in the row, so a line with fewer repeats may drop the playing one.
- The sea plays on while the box is open, and no key in it is a shortcut. The text outlasts another tab's changes to the piece.

### The score

- The braid starts a new line whenever the chords begin again, or the playing chord's place in the row changes. So a saved score, which has the last eight lines, has the chords in the order that they were sung.
- A score lasts only as long as the tab, and a scene or a link begins a new one.
- **A saved score names every chord in its braid,** whole, and clear of the other names and the picture's edge. A name moves aside if it has to, with a line to where its chord began, and a line's names shrink if that isn't enough.
- There's one exception. If a playing chord was rewritten more than once, in its editor or by typing over it, its names may not fit before the next chord. Those with the shortest stretch of braid are then left out, until they fit or two are left.

### Saving, scenes and links

- Your piece is kept in the browser, and its tabs share it. Someone's link doesn't replace your piece until you change theirs. Opening a link ends Undo, and the way back is the browser's Back.
- **A piece that another replaces is kept under Scenes,** as an **earlier piece**, unless it's an unchanged scene. Undo and Redo count too when they bring back another piece, but not when they take back an edit. If its last changes couldn't be saved, it's kept both with and without them. Earlier pieces have no names, and may look alike.
- **An earlier piece stays until you remove it** with the bin beside it, and confirm that. The arrow keys reach the bin too. Undo doesn't bring it back, but if it's also the piece that's playing, it's kept again when something replaces it.
- **If there's no room to keep the saved piece under Scenes, it stays saved,** and a reload returns to it. The other piece opens and can be changed, and the page says that it isn't being saved.
  - Once there's room, the next change saves both, and any other piece that was replaced meanwhile. Until then those are listed under Scenes, and the page warns that a reload would lose them.
  - Going back to the saved piece, by Undo or from Scenes, takes no room. Removing it from Scenes lets the other be saved instead.
- **Each piece is checked as it's read** from a link or from storage, and is refused unless it could have been composed, with routes that lie in the sea. The page then says so.
  - If it's the saved piece, the page opens on the first scene.
  - If it's an earlier piece, the others stay listed. Its text is kept, and is announced at each visit until you remove it by the last item under Scenes.
  - If the whole list can't be read, the next save sets its text aside under the key "shelf.unread".

### Recordings

- **A recording is the piece as it was when you confirmed, performed from the start.** It sings the page's notes at the page's times, held voices included. You can carry on composing while it's made, and neither affects the other.
- It goes through the chords from once to as many times as fit in five minutes, not counting the WAV's fade. If another tab lengthens the piece while you're choosing, a choice that no longer fits becomes the most that does.
- One is made at a time, and its button shows its progress and cancels it. One that's cancelled or fails downloads nothing, and a failure is announced.
- Whatever changes in the step in which a chord begins falls exactly on that chord's first beat, in both kinds of file. The step in which the last chord ends is left out, so no other chord begins.
- **The WAV** is stereo, 48 kHz and 16 bits, and has the page's own sound with its echo. After the last chord, the voices keep their last notes and fade to silence over four seconds. Its peak is 1 decibel below full scale.
- **The MIDI file** is of type 1, in 4/4 at the piece's tempo. Its first track has no notes, and has a marker for each chord, with b and # for flats and sharps. Every note belongs to every chord that it sounds under.
  - Each seat that's ever sung has a track, named "Root", "Part 2" and so on, with Choir Aahs on a channel of its own, never 10. Seats past the fifteenth are left out, and the page says so if any were.
  - A track sounds while any voice has its seat, even a held one. A note lasts as long as the track keeps its pitch, even across a change of chord, and its velocity is 100. There are no bells or slides.
  - Expression (controller 11) is 127 times the fourth root of the voice's share of the school, and pan (controller 10) runs from 1 through 64 to 127. Both are set before a note starts, and follow it.
  - Two voices in one seat make one note, and the larger sets both controllers. In a tie, a voice that still has its group comes before one that's held.

### Screens

On any screen of at least 320 by 320, by touch or mouse, every diver's lap, Reverse and Remove can be seen and used, and every voice can be read. The page and the two lists scroll if they need to. A narrow screen may clip the longest names.

## Known faults

- If the connection drops before the first Listen, the page wrongly says that it needs https. Listen works once the connection is back.
- A tab whose edit couldn't be saved stops following other tabs, and its next edit can overwrite what one of them has saved meanwhile.

## What's proved

`stet prove` proves these for every piece, wherever the fish have swum.

**The groups and their notes** are claimed in performance.stet.

- Every fish counts toward exactly one group, which has one voice of just its size. The school begins as one group, and only a step changes who has which seat.
- The clusters are the chains of close neighbors, found afresh at each step, and each is all in one group.
- No fish in a new voice has shared a cluster with a fish outside it during the last beat, even if the tempo has changed.
- Fish of one group that have met no others for a beat get a group of their own, unless they're the largest part of the old one. Those that have swum with another group's in that beat may wait longer.
- A group only ends when its main body meets another's, and a fish only joins an existing group by meeting it.
- Every voice is given a note of the current chord, and only the largest group is given the root. Up to seven groups never share a pitch, though a held voice may share one with them.
- After a step, no note of the chord is unsung while two groups sing another.
- The root stays where it is in a tie. Any other voice changes its seat only to take the root, to move into the first seven seats, or to leave a doubled note for one that would be unsung.
- A voice whose group has ended is held until it's a beat old, and no longer. It keeps its last size, side and seat, and is given the current chord's note for that seat.
- A performance that's told of an edit follows the three rules for which chord is playing, and its next step carries on from just there. It's always in one of the chords.

**The sound** is claimed in audio/.

- The synth is told just those voices, held ones included, with their notes and sizes, and the beat. Each gets a singer that aims at its note, and a new singer starts right on it.
- Working out the notes, passing them to the singers and making the samples never panic.

**Typed chords** are claimed in music/, piece.stet and views/typing.stet.

- Every chord's name is read back as that chord, as it's shown or with b and #.
- A line's words are accepted just when there are one to eight and each can be read, and they give their chords in order. A refusal has the right reason, and names the first unreadable word.
- Applying a line gives the piece just its chords, and changes nothing else. A refused line, or one with the same chords, changes nothing at all.
- A playing chord plays on if the line has it at least as many times as the piece did.
- The box can't reach the browser's storage or replace its address, except by applying a line.

**The saved score's names** are claimed in score/heading.stet. They're given positions that are in order, and that overlap neither each other nor the line's ends.

**The list of earlier pieces** is claimed in shelf.stet. Adding a piece never drops another, and only a scene is left out. Removing one leaves the others, in order.

**Recordings** are claimed in recording/ and views/recording.stet.

- The most times that a piece can be recorded is at least one, and is just as many as fit in five minutes.
- A recording's sea moves just as the page's does from the start, and has the voices that the page's synth would be told of.
- At each step, each of the fifteen MIDI parts gains just the note that's sung from its seat, and any later seat is noticed.
- Every MIDI note belongs to every chord that it sounds under, and none outlasts the last.
- Making a recording can't reach the browser's storage, replace its address, or restart or pause the performance.

## What's only tested

`stet test --scripts` runs the tests, and needs Chromium. Several follow one performance, as the example does, so retuning the school will change what they expect.

- **That your work is safe** is only tested: that the page keeps a replaced piece, saves it, reads it back and drops nothing without your yes.
- **The proofs take some things from the code,** which tests hold to answers worked out by hand. They are how close neighbors are, the length of a step, a beat and a chord, which beat is current, a group's position, loudness and side, and the chords' notes and names.
- **The proofs don't cover the page itself,** which calls the step, passes on each edit and keeps the synth told. All that it shows and does is tested, at 70 sizes of screen for its layout. So is that a step never panics.
- **In the sea,** tests cover how the fish swim and return to unison, that a route is closed and stays in the sea, and which group carries on at a reunion.
- **For the voices,** they cover which seat each takes or moves to, which group it slides to, and that fish who lose a voice get no new one within the beat.
- **For the sound,** they measure the samples, which pass through other notes in a slide. Scripts listen to the built page for up to three voices, their sides, the echo and each way to silence it.
- **For edits,** they see that the playing chord is still known after a drag, Add chord or Remove chord, and that the row shows its beat while paused.
- **For typed chords,** they cover splitting a line into words, the other spellings, unreadable words and which repeat is which. They see that only Enter and Apply apply a line, and that the same chords leave nothing to undo.
- **For the saved score,** they read back the braid, which chords are named, and how wide and where each name is painted.
- **For recordings,** they read back each file's notes, times, bytes and sound, and try progress, cancelling and failure. Five minutes of WAV take about 6 seconds and 200 MB on a desktop.

Nobody has judged the sound by ear, opened a MIDI file in a sequencer or tried a real phone.

## The code

The claims' files, and all of these, are in site/src.

| Path | What's there |
|-|-|
| sea/ | Routes, and how the school swims |
| groups/ | Which fish count as a group |
| music/ | Chords, how they're typed, time, and who sings what |
| piece.stet, shelf.stet | What a person composes, and their earlier pieces |
| performance.stet | One step of playing a piece |
| audio/ | The synth, a plain function that runs on the audio thread, and its echo |
| recording/ | Performing a piece into a MIDI file or a WAV, in a worker, with the WAV as Wasm |
| score/, paint/ | The braid, and all that's painted on a canvas |
| state/ | The page's shared vars. The edits are in studio.stet, Undo is in drafts.stet, and saving.stet and earlier.stet keep your work |
| app.stet, views/ | The page's markup, and the vars that only it needs |

`stet release` writes the site to site/dist, which needs https for its sound.

The page uses Stet's look, icons, sortable, undo, menus, dialog, toasts, tooltips and shortcuts. It leaves out extra/data_table, since the voices and the divers have nothing to sort or filter. It leaves out extra/panes and extra/gestures, since the layout is fixed and the sea is never panned or zoomed. Type chords doesn't use combobox or its MultiSelect, since a line is plain text that's taken or refused whole. The warning that something isn't saved is no toast, since it has to go as soon as there's been a save, and only a toast with an extra button can be taken back.
