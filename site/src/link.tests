test "a link gives back its drawing and limit" (dots: [Dot], limit: Limit) {
  design = Design { drawing: Sketch(dots), limit }
  if design.drawing.is_big_enough() {
    expect decode(encode(design)) == design
  } else {
    expect decode(encode(design)) is none
  }
}

test "a link that's empty, cut short or past the greatest limit is refused" {
  dots: List<u8> = [0, 100, 0, 100, 2, 0, 1, 0]
  expect decode(codec.base64_url([u8(20)] + dots)) is not none
  expect decode(codec.base64_url([u8(21)] + dots)) is none
  expect decode(codec.base64_url([u8(20)] + dots + [1])) is none
  expect decode(each("", "what?")) is none
}
