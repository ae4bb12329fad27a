# A Chord of Snappers

A school of fish sings one note until your looping divers split it, and every separate group takes another note of the chord. The page makes its own sound, and weaves what it sings into a braided score.

It's written in Stet, whose pages are experimental, and it has only been tried in Chromium.

## Using it

- Press **Listen**. Headphones are best, since each group is heard from its own side.
- **Draw a loop** in the sea, and a diver swims it. There can be five. Drag a numbered buoy to move a route, or focus it and use the arrow keys.
- **Pick a chord** above the score to rewrite it, or drag its handle to move it. There can be eight.
- **Scenes** has pieces to start from. The link button copies a link to yours, and **Save score** downloads a picture of the last eight times through the chords.

Your piece is kept in the browser, and changes can be undone. Opening someone's link doesn't replace your piece until you change theirs. Press `?` for the keys.

    stet run --watch    # serves it at http://127.0.0.1:8080
    stet prove          # proves the claims
    stet test --scripts # runs the tests, which need Node 22.15 or later, and Chromium
    stet release        # writes the site to site/dist, which needs https for its sound

## The rules

The brief leaves open just what a split is, so these are the page's answers.

- A **cluster** is a chain of fish that are close together right now. They have to come closer to join one than they have to go to leave it.
- A **group** is what sings. Clusters that meet are one group at once. One that breaks away counts toward the group it left until none of its fish has met any other for a full beat. One fish is enough for a group.
- The largest group has the root, and keeps it in a tie. Any other voice keeps its place in the chord unless it takes the root. With over seven groups, some may have to share a note, and one that's past the seventh place moves into the first of the seven that comes free.

### Proved

These hold at every step of every piece, for whatever clusters the fish are found in.

- **Every fish counts toward exactly one group.** Each group has one voice, whose size is the number of its fish, and the sizes add up to 144.
- **A split earns a voice only after a full beat.** No fish in a new voice has shared a cluster with a fish outside it at any step of the last beat, even if the tempo has changed.
- **It doesn't wait longer than that,** unless it, or the group that it left, has met fish of a third group within that beat. Fish in one cluster are always in one group, and a group only ends by meeting another.
- **Every voice is given a note of the current chord,** whether it's new or old. The largest group is given the root, and no other is. Up to seven voices never share a note.
- **The root stays where it is in a tie,** and any other voice keeps its place in the chord, except as the rules above say.
- A list of close neighbors gives the right clusters: linked fish are together, and no others are.

The claims are in site/src/groups, site/src/music and site/src/performance.stet.

### Only tested

- Which fish are close neighbors, and how they swim. That an empty sea brings them back to unison.
- That the chords have their textbook notes and names, and that each comes at the right time.
- That routes are closed and stay in the sea.
- The sound. Tests measure the synth's samples for pitch, loudness, stereo place, slides and clicks, and test/listen.mjs listens to the built page. A voice is born on its note, but it passes through others as it slides to a new chord, a new place in the chord or a reunion. Nobody has judged the sound by ear.
- All that the page shows and does: the lists, the sea, the braid, drawing, undo, saving and links. Of the saved picture, only the size and the list of chord changes are tested.

## The code

| In site/src | |
|-|-|
| sea/ | Routes, and how the school swims |
| groups/ | Which fish count as a group |
| music/ | Chords, time, and who sings what |
| piece.stet, performance.stet | What a person composes, and one step of playing it |
| audio/ | The synth, a plain function that runs on the audio thread |
| score/, paint/ | The braid, and all that's painted on a canvas |
| app.stet, state/, views/ | The page's vars and markup. Nothing else has any |

It uses Stet's look, icons, sortable, undo, menus, dialog, toasts, tooltips and shortcuts. It leaves out extra/data_table, since the voices and the divers are a few live meters and controls, with nothing to sort or filter. It leaves out extra/panes and extra/gestures too, since the layout is fixed and the sea is never panned or zoomed.
