// A keyboard as its designer proposes it. All of it becomes public when its interest check opens.
import ./pricing { Currency, PriceBreaks, Quantity }

pub type BoardName = Text
  where not it.is_blank() and it.char_count() <= 60, "Enter a name of up to 60 characters."

pub type Pitch = Text
  where not it.is_blank() and it.char_count() <= 140, "Sum it up in up to 140 characters."

pub type Story = Text where it.char_count() <= 5_000, "Keep this to 5,000 characters."

pub table FormFactor | label: Str {
  forty              | "40%"
  ortho              | "Ortho"
  sixty              | "60%"
  sixty_five         | "65%"
  seventy_five       | "75%"
  tenkeyless         | "TKL"
  split              | "Split"
  numpad             | "Numpad"
}

pub table Material | label: Str {
  aluminum         | "Aluminum"
  polycarbonate    | "Polycarbonate"
  acrylic          | "Acrylic"
  brass            | "Brass"
  steel            | "Steel"
  wood             | "Wood"
  plastic          | "Molded plastic"
}

pub table Mount | label: Str {
  gasket        | "Gasket mount"
  top           | "Top mount"
  tray          | "Tray mount"
  o_ring        | "O-ring mount"
  leaf_spring   | "Leaf spring mount"
  sandwich      | "Sandwich mount"
}

// A color as a browser's picker gives it.
pub type HexColor = Text where is_hex_color(it), "Choose a color, such as #1f6f5c."

pub fn is_hex_color(text: Str) -> Bool {
  digits = text.strip_prefix("#") else return false
  digits.size == 6 and digits.parse_digits(16) is not none
}

pub data Colorway {
  case: HexColor = "#3a3f47",
  alphas: HexColor = "#f1ece1",
  modifiers: HexColor = "#b9b4a8",
  accents: HexColor = "#e8622c",
}

pub data Proposal {
  name: BoardName,
  pitch: Pitch,
  story: Story = "",
  form_factor: FormFactor = :sixty_five,
  material: Material = :aluminum,
  mount: Mount = :gasket,
  colorway: Colorway = Colorway {},
  currency: Currency = :usd,
  breaks: PriceBreaks,
  max_per_person: Quantity = 5,
}

expect is_hex_color("#1f6F5c")
expect not is_hex_color(each("", "1f6f5c", "#fff", "#1f6f5g", "#-1f6f5", "red"))
