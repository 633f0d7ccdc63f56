import ./samples { box, box_at, euro }

fn sample() -> Stack {
  turned = Rect { x: 0, y: 0, size_x: 300, size_y: 400 }
  Stack.checked(box, euro, [[box_at(0, 300), box_at(0, 0)], [turned]])
}

test "cartons are drawn to scale, with the pallet's front at the bottom" {
  picture = of_layer(sample(), 0, "").xml()
  expect picture.contains(
    "<rect x='60.0' y='84.0' width='600.0' height='400.0' fill='{deck_color.text()}'/>"
  )
  expect picture.contains(
    "<rect x='60.0' y='334.0' width='200.0' height='150.0' fill='{lengthwise_color.text()}'/>"
  )
  expect picture.contains("Layer 1 of 2: 2 cartons, steps 1 to 2")
}

test "steps go on from the layer beneath, whose seams show through" {
  picture = of_layer(sample(), 1, "").xml()
  expect picture.contains("Layer 2 of 2: 1 carton, step 3") and picture.contains(">3</text>")
  expect picture.contains("width='150.0' height='200.0' fill='{turned_color.text()}'/>")
  expect picture.count("fill='none'") == 2
}

expect of_layer(sample(), 0, "<b> & co").xml().contains("&lt;b&gt; &amp; co")
