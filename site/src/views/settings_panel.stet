// The settings of the detection, which take effect as they're moved.
import ../rules/detection { Settings }
import ../state/parcel
import ./true_forest { TrueForestSwitch }

pub view SettingsPanel() {
  live now = parcel.settings

  <div class="stack">
    <p class="muted">"Your own splits and merges stay as they are, whatever you choose here."</p>
    <h3>"Stands"</h3>
    <Dial
      label="Sensitivity"
      unit=" of 10"
      at={@now.sensitivity}
      low={1}
      high={10}
      hint="Higher divides the strip at slighter changes."
      on.pick={parcel.set_settings(Settings { ..@now, sensitivity: value })}
    />
    <Dial
      label="Shortest stand"
      unit=" m"
      at={@now.shortest_stand}
      low={20}
      high={300}
      step={10}
      on.pick={parcel.set_settings(Settings { ..@now, shortest_stand: value })}
    />
    <label id="clearings">
      <input
        type="checkbox"
        role="switch"
        aria-label="Keep clearings whole"
        checked={@now.keeps_clearings_whole}
        on.change={parcel.set_settings(Settings { ..@now, keeps_clearings_whole: checked })}
      />
      "Keep clearings whole"
      <small>"Joins neighboring Open stands."</small>
    </label>
    <TrueForestSwitch/>
    <h3>"Trees"</h3>
    <Dial
      label="Lowest tree"
      unit=" m"
      at={@now.lowest_tree}
      low={2}
      high={15}
      on.pick={parcel.set_settings(Settings { ..@now, lowest_tree: value })}
    />
    <Dial
      label="Crown width"
      unit="%"
      at={@now.crown_width}
      low={60}
      high={200}
      step={10}
      hint="Wider takes nearby tops for one tree."
      on.pick={parcel.set_settings(Settings { ..@now, crown_width: value })}
    />
    <Dial
      label="Ground points needed"
      unit=""
      at={@now.hits_needed}
      low={1}
      high={50}
      hint="With fewer within 2.5 m of a tree, its height is uncertain."
      on.pick={parcel.set_settings(Settings { ..@now, hits_needed: value })}
    />
    <button disabled={@now == Settings {}} on.click={parcel.set_settings(Settings {})}>
      "Reset the settings"
    </button>
  </div>
}

view Dial(
  label: Str,
  unit: Str,
  at: Int,
  low: Int,
  high: Int,
  step: Int = 1,
  hint: Str = "",
  on.pick: Int,
) {
  <label class="dial">
    <span>{label}<output>"{at}{unit}"</output></span>
    <input
      type="range"
      aria-label={label}
      min={low}
      max={high}
      step={step}
      value={at}
      on.input={on.pick(value)}
    />
    if not hint.is_empty() { <small>{hint}</small> }
  </label>
}
