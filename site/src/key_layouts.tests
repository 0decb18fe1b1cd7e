test "the standard layouts have their usual keys and size" {
  (form_factor, keys, width, height) = each(
    (FormFactor.sixty, 61, 15.0, 5.0),
    (FormFactor.sixty_five, 67, 16.0, 5.0),
    (FormFactor.tenkeyless, 87, 18.25, 6.0),
    (FormFactor.ortho, 47, 12.0, 4.0),
    (FormFactor.numpad, 17, 4.0, 5.0),
  )

  layout = layout_of(form_factor)
  expect layout.keys.size == keys and layout.width == width and layout.height == height
}

test "no key overlaps another, or the edge of the case" {
  layout = layout_of(FormFactor.all[each(0..FormFactor.all.size)])
  for i, a in layout.keys {
    expect a.x + a.width <= layout.width and a.y + a.height <= layout.height
    for b in layout.keys[i + 1..] {
      expect a.x + a.width <= b.x or b.x + b.width <= a.x or a.y + a.height <= b.y
    }
  }
}
