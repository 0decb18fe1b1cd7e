// Where the keys go on each form factor. Lengths are in units, the width of a letter's key.
import ../../share/proposal { FormFactor }

// Which of the colorway's colors a key has.
pub type KeyKind = alpha | modifier | accent

pub data Key { legend: Text, kind: KeyKind, x: F64, y: F64, width: F64, height: F64 }
pub data KeyLayout { keys: List<Key> = [], width: F64 = 0.0, height: F64 = 0.0 }

pub fn layout_of(form_factor: FormFactor) -> KeyLayout {
  var layout = KeyLayout {}
  for row in plan_of(form_factor).lines() {
    var x = 0.0
    for word in row.split(' ') {
      key = read_key(word, x, layout.height)
      x += key.width
      if key.legend != "_" { layout.keys.push(key) }
    }

    layout.width = max(layout.width, x)
    layout.height += 1.0
  }

  layout
}

// A key is written as LEGEND:WIDTH:HEIGHT, where the lengths are optional. A modifier starts with
// "#" and an accent with "!", and the legend "_" leaves a gap.
fn read_key(word: Str, x: F64, y: F64) -> Key {
  parts = word.split(':').list()
  (kind, legend) = match parts[0].bytes.first() {
    some('#') => (KeyKind.modifier, parts[0][1..])
    some('!') => (KeyKind.accent, parts[0][1..])
    else => (KeyKind.alpha, parts[0])
  }

  Key { legend, kind, x, y, width: read_length(parts.get(1)), height: read_length(parts.get(2)) }
}

fn read_length(written: Str?) -> F64 {
  text = written else return 1.0
  text.to_float() else panic("a key's length is a number")
}

const digits = "1 2 3 4 5 6 7 8 9 0 - = #Bksp:2"
const top_row = `#Tab:1.5 Q W E R T Y U I O P [ ] \:1.5`
const home_row = "#Caps:1.75 A S D F G H J K L ; ' !Enter:2.25"
const low_row = "#Shift:2.25 Z X C V B N M , . /"
const space_row = "#Ctrl:1.25 #Sys:1.25 #Alt:1.25 :6.25"

fn plan_of(form_factor: FormFactor) -> Text {
  match form_factor {
    :forty => """
      !Esc Q W E R T Y U I O P #Bksp
      #Tab:1.25 A S D F G H J K L !Enter:1.75
      #Shift:1.75 Z X C V B N M , . #Fn:1.25
      #Ctrl:1.25 #Sys #Alt:1.25 :2.25 :2.75 #Alt:1.25 #Fn #Ctrl:1.25
      """
    :ortho => """
      #Tab Q W E R T Y U I O P #Bksp
      !Esc A S D F G H J K L ; #'
      #Shift Z X C V B N M , . / !Ent
      #Ctrl #Fn #Sys #Alt !Lwr :2 !Rse #← #↓ #↑ #→
      """
    :sixty => """
      !Esc {digits}
      {top_row}
      {home_row}
      {low_row} #Shift:2.75
      {space_row} #Alt:1.25 #Sys:1.25 #Fn:1.25 #Ctrl:1.25
      """
    :sixty_five => """
      !Esc {digits} #Del
      {top_row} #PgUp
      {home_row} #PgDn
      {low_row} #Shift:1.75 !↑ #End
      {space_row} #Alt:1.25 #Fn:1.25 _:0.5 !← !↓ !→
      """
    :seventy_five => """
      !Esc _:0.5 F1 F2 F3 F4 _:0.5 #F5 #F6 #F7 #F8 _:0.5 F9 F10 F11 F12 _:0.5 #Del
      ~ {digits} #Ins
      {top_row} #PgUp
      {home_row} #PgDn
      {low_row} #Shift:1.75 !↑ #End
      {space_row} #Alt:1.25 #Fn:1.25 _:0.5 !← !↓ !→
      """
    :tenkeyless => """
      !Esc _ F1 F2 F3 F4 _:0.5 #F5 #F6 #F7 #F8 _:0.5 F9 F10 F11 F12 _:0.25 #Prt #Scr #Brk
      ~ {digits} _:0.25 #Ins #Hm #PgUp
      {top_row} _:0.25 #Del #End #PgDn
      {home_row}
      {low_row} #Shift:2.75 _:1.25 !↑
      {space_row} #Alt:1.25 #Sys:1.25 #Fn:1.25 #Ctrl:1.25 _:0.25 !← !↓ !→
      """
    :split => """
      !Esc 1 2 3 4 5 _:2.5 6 7 8 9 0 #Bksp
      #Tab Q W E R T _:2.5 Y U I O P #-
      #Ctrl A S D F G _:2.5 H J K L ; #'
      #Shift Z X C V B #[ _:0.5 #] N M , . / #Shift
      _:2 #Sys #Alt #Lwr !:2 _:0.5 !Enter:2 #Rse #Alt #Fn
      """
    :numpad => """
      #Num #/ #* #-
      7 8 9 #+:1:2
      4 5 6
      1 2 3 !Ent:1:2
      0:2 .
      """
  }
}
