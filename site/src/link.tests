import ./drawings { low_box }

test "a link gives back its drawing and settings" (
  dots: [Dot],
  limit: Limit,
  has_close_calls: Bool,
) {
  design = Design { drawing: Sketch(dots), limit, has_close_calls }
  if design.drawing.is_big_enough() {
    expect decode(encode(design)) == design
  } else {
    expect decode(encode(design)) is none
  }
}

test "a link that's empty, cut short or past the greatest limit is refused" {
  dots: List<u8> = [0, 100, 0, 100, 2, 0, 1, 0]
  expect decode(codec.base64_url([u8(20)] + dots)) is not none
  expect decode(codec.base64_url([u8(each(21, 127, 149, 255))] + dots)) is none
  expect decode(codec.base64_url([u8(20)] + dots + [1])) is none
  expect decode(each("", "what?")) is none
}

test "a link from before the switch has it off, and is still written the same way" {
  design = decode(low_box) else panic("the link is refused")
  expect design.limit == 10 and not design.has_close_calls
  expect encode(design) == low_box
}
