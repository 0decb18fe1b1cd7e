// Draws a keyboard from its form factor and colorway, so that a designer needs no renders.
import colors { Color }
import palette
import ../../share/proposal { Colorway, FormFactor, HexColor }
import ./key_layouts { Key, layout_of }

// The drawing's pixels for one key, and for the case's rim.
const unit = 40.0
const bezel = 14.0

const black = colors.rgb(0x1c, 0x1a, 0x17)
const white = colors.rgb(0xff, 0xff, 0xff)

// The keyboard lies on a desk mat that's tinted with its accent color.
pub view Keyboard(form_factor: FormFactor, colorway: Colorway, has_legends: Bool = true) {
  live layout = layout_of(form_factor)
  live width = @layout.width * unit + 2.0 * bezel
  live height = @layout.height * unit + 2.0 * bezel

  <div class="mat" style.background-color="{color_of(colorway.accents).with_alpha(40)}">
    <svg
      viewBox="0 0 {@width} {@height}"
      role="img"
      aria-label="A drawing of the {form_factor.label} layout"
    >
      <rect class="case" width={@width} height={@height} rx="13" fill="{color_of(colorway.case)}"/>
      for i, key in @layout.keys key i {
        <Keycap cap={key} color={color_of(key_color(key, colorway))} has_legend={has_legends}/>
      }
    </svg>
  </div>
}

view Keycap(cap: Key, color: Color, has_legend: Bool) {
  (x, y) = (bezel + cap.x * unit, bezel + cap.y * unit)
  (width, height) = (cap.width * unit, cap.height * unit)

  <rect
    class="skirt"
    x={x + 0.5}
    y={y + 0.5}
    width={width - 1.0}
    height={height - 1.0}
    rx="5"
    fill="{shaded(color)}"
  />
  <rect
    class="top {cap.kind.name}"
    x={x + 5.0}
    y={y + 3.0}
    width={width - 10.0}
    height={height - 11.0}
    rx="4"
    fill="{color}"
  />
  if has_legend {
    <text x={x + 8.0} y={y + 15.0} class.word={cap.legend.char_count() > 1} fill="{ink_on(color)}">
      {cap.legend}
    </text>
  }
}

fn key_color(key: Key, colorway: Colorway) -> HexColor {
  match key.kind {
    :alpha => colorway.alphas
    :modifier => colorway.modifiers
    :accent => colorway.accents
  }
}

fn color_of(hex: HexColor) -> Color { colors.parse(hex) else panic("a HexColor is a color") }

fn shaded(color: Color) -> Color {
  (lightness, a, b) = color.to_oklab()
  colors.oklab(lightness * 0.87, a, b)
}

fn ink_on(color: Color) -> Color {
  if palette.contrast(color, black) >= palette.contrast(color, white) { black } else { white }
}
