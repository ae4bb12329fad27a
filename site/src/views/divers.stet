// Lists the divers, with how fast and which way each one swims.
import icons { Icon }
import ../piece { Diver, lap_choices }
import ../state/studio

pub view Divers() {
  <section class="panel divers">
    <header>
      <h2>"Divers"</h2>
      <button
        class="ghost small"
        disabled={studio.piece.free_number() is none}
        on.click={studio.add_ready_made_diver()}
      >
        <Icon name={icons.plus}/>
        "Add diver"
      </button>
    </header>
    if studio.piece.divers.is_empty() {
      <p class="muted">"Nobody's in the water, so the school will sing in unison."</p>
    }
    <ul tabindex="-1">
      for diver in studio.piece.divers.sorted_by(it => it.number) { <DiverRow diver={diver}/> }
    </ul>
  </section>
}

view DiverRow(diver: Diver) {
  number = diver.number

  <li>
    <span class="buoy">"{number}"</span>
    <select
      aria-label="Lap of diver {number}"
      value={diver.lap_beats}
      on.change={studio.set_lap(number, value)}
    >
      for beats in lap_choices { <option value="{beats}">"{beats} beats a lap"</option> }
    </select>
    <button
      class="ghost icon small"
      aria-label="Reverse diver {number}"
      aria-pressed={diver.is_reversed}
      data-tip="Swim the other way"
      on.click={studio.reverse_diver(number)}
    >
      <Icon name={icons.arrow_left_right}/>
    </button>
    <button
      class="ghost icon small"
      aria-label="Remove diver {number}"
      data-tip="Remove"
      on.click={studio.remove_diver(number)}
    >
      <Icon name={icons.x}/>
    </button>
  </li>
}
