// The panel beside the map, which has the paper and its tools.
import icons { Icon }
import ./coast { side_count }
import ./desk
import ./input { MoveButton }
import ./journey
import ./paper { Paper }
import ./presets { Preset }
import ./second_finger { TapButton }
import ./sharing
import ./thumbnail { Thumbnail }
import ./wording { count_text }

const hint = "Sketch a line across the paper, or drag the dots. Tap to add a dot, and double-tap one to remove it."

pub view Panel() {
  <aside>
    <div class="drawing">
      <div class="heading">
        <h2>"Draw a few bends"</h2>
        <MoveButton
          class="ghost icon small"
          aria-label="Add a bend"
          data-tip="Add a bend"
          on.press={desk.add_bend()}
        >
          <Icon name={icons.plus}/>
        </MoveButton>
        <MoveButton
          class="ghost icon small"
          aria-label="Undo"
          data-tip="Undo"
          disabled={not desk.history.can_undo()}
          on.press={desk.undo_change()}
        >
          <Icon name={icons.undo_2}/>
        </MoveButton>
        <MoveButton
          class="ghost icon small"
          aria-label="Redo"
          data-tip="Redo"
          disabled={not desk.history.can_redo()}
          on.press={desk.redo_change()}
        >
          <Icon name={icons.redo_2}/>
        </MoveButton>
      </div>
      <Paper/>
      <p class="hint" class.complaint={desk.complaint is not none} role="status">
        {desk.complaint else hint}
      </p>
      <Presets/>
    </div>
    <div class="notes">
      <Growth/>
      <Legend/>
      <button class="share" on.click={sharing.copy_link()}>
        <Icon name={icons.link}/>"Copy a link to this coast"
      </button>
    </div>
  </aside>
}

view Presets() {
  <div class="presets" role="group" aria-label="Coasts to start from">
    for preset in Preset.all {
      <TapButton
        class="plain"
        aria-pressed={journey.drawing == preset.drawing()}
        on.press={desk.choose(preset.drawing())}
      >
        <Thumbnail drawing={preset.drawing()} level={2}/>
        {preset.label}
      </TapButton>
    }
  </div>
}

view Growth() {
  <div class="heading"><h2>"Each segment becomes a copy"</h2></div>
  <ol class="growth">
    for level in 0..=3 {
      <li>
        <Thumbnail drawing={journey.drawing} level={level}/>
        if level == 0 {
          "{side_count} segments"
        } else {
          count = journey.drawing.segment_count()
          "× {count} = {count_text(count, level)}"
        }
      </li>
    }
  </ol>
}

view Legend() {
  <p class="legend">
    "Large bends steer the " <b class="melody">"melody"</b>
    ", smaller ones pulse the " <b class="rhythm">"rhythm"</b>
    ", and the finest form the " <b class="tone">"tone"</b>
    ". A higher dot is a higher note and a harder beat. The keys from A to K quicken the pace."
  </p>
}
