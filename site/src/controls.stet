// Small controls that several parts of the page share.
import icons { Icon }
import ./layers
import ./strokes { Color }
import ./tools { Tool }

// The children are more buttons, which go at the far end of the row.
pub view Toolbar(colors: [Color], edit tool: Tool, children: view()) {
  <div class="toolbar">
    for color in colors {
      <button
        class="icon ghost"
        aria-label="{color.label} pen"
        data-tip="{color.label} pen"
        aria-pressed={@tool == :pen(color)}
        on.click={@tool = :pen(color)}
      >
        <Swatch color={color}/>
      </button>
    }
    <button
      class="icon ghost"
      aria-label="Eraser"
      data-tip="Eraser, or right-click"
      aria-pressed={@tool == :eraser}
      on.click={@tool = :eraser}
    >
      <Icon name={icons.eraser}/>
    </button>
    <span class="gap"></span>
    children()
  </div>
}

pub view IconButton(label: Str, icon: icons.Drawing, ...button) {
  <button class="icon ghost" aria-label={label} data-tip={label} ...><Icon name={icon}/></button>
}

pub view Swatch(color: Color) {
  <span class="swatch" style.color={layers.tint(color)}></span>
}
