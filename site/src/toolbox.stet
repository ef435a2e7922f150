// The choice of tool, and the rack that chimes are taken from.
import icons { Icon }
import ./chime { Chime, Material, Mode, highest_pitch }
import ./editor
import ./figures { ChimeFigure }
import ./hand { Tool }
import ./studio

pub view Toolbox() {
  <section class="toolbox" aria-label="Tools">
    <div class="tools">
      <ToolButton tool={:walls}><Icon name={icons.brick_wall}/>"Walls"</ToolButton>
      <ToolButton tool={:chimes}><Icon name={icons.bell}/>"Chimes"</ToolButton>
      <ToolButton tool={:visitors}><Icon name={icons.footprints}/>"Visitors"</ToolButton>
    </div>
    <label class="keep">
      <input
        type="checkbox"
        autocomplete="off"
        checked={studio.keeps_playing}
        on.change={studio.set_keeps_playing(checked)}
      />
      "Keep tunes playing"
    </label>
    <div class="chimes" class.resting={editor.hand.tool != :chimes}>
      <Materials/>
      <Rack/>
    </div>
    <label class="mode">
      "Tuning"
      <select value={studio.mode} on.change={studio.set_mode(value)}>
        for mode in Mode.all {
          <option value={mode.name}>{mode.label}</option>
        }
      </select>
    </label>
  </section>
}

view ToolButton(tool: Tool, children: view()) {
  <button class="tool" aria-pressed={editor.hand.tool == tool} on.click={editor.choose_tool(tool)}>
    children()
  </button>
}

view Materials() {
  <div class="materials" role="group" aria-label="Material">
    for material in Material.all {
      chime = Chime { ..editor.chosen_chime, material }
      <button
        class="plain material"
        aria-label={material.label}
        aria-pressed={chime == editor.chosen_chime}
        on.click={editor.choose_chime(chime)}
      >
        <svg viewBox="-20 -20 40 40" aria-hidden="true">
          <ChimeFigure chime={chime} mode={studio.mode}/>
        </svg>
        {material.label}
      </button>
    }
  </div>
}

// The tubes get shorter as the notes get higher.
view Rack() {
  <div class="rack" role="group" aria-label="Note">
    for pitch in 0..=highest_pitch {
      chime = Chime { ..editor.chosen_chime, pitch }
      <button
        class="plain"
        aria-label={studio.mode.note_name(pitch)}
        aria-pressed={chime == editor.chosen_chime}
        on.click={editor.choose_chime(chime)}
      >
        <span
          class="tube"
          class.tonic={pitch % 7 == 0}
          style.height="{58 - pitch * 5 / 2}px"
        ></span>
        {studio.mode.letter(pitch)}
      </button>
    }
  </div>
}
