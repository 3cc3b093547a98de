// Writes a drawing and its settings as text for the page's address, and reads them back.
import codec
import ./sketch { Dot, Sketch }

pub const greatest_limit = 20

// The most that a hill may be lowered or raised, in meters.
pub type Limit = Int where 0 <= it <= greatest_limit

pub data Design { drawing: Sketch, limit: Limit, has_close_calls: Bool = false }

// Links from before there was a switch never have this in their first byte, and so open with it
// off.
const close_calls_flag = 128

// The first byte is the limit and the switch, and each dot takes four more.
pub fn encode(design: Design) -> Text {
  flag = if design.has_close_calls { close_calls_flag } else { 0 }
  var bytes: List<u8> = [u8(design.limit + flag)]
  for dot in design.drawing.dots {
    bytes.put_be16(u16(dot.x))
    bytes.put_be16(u16(dot.height))
  }

  codec.base64_url(bytes)
}

// A link can hold anything, so its dots are held to the same limits as a pen's.
pub fn decode(text: Str) -> Design? {
  bytes = try codec.from_base64(text)
  if bytes.size % 4 != 1 { return none }

  var drawing = Sketch()
  for dot in bytes[1..].chunks(4) {
    drawing.add(Dot.nearest(F64(try dot.be16(0)), F64(try dot.be16(2))))
  }

  if not drawing.is_big_enough() { return none }
  limit = try Limit.of(Int(bytes[0]) % close_calls_flag)
  Design { drawing, limit, has_close_calls: bytes[0] >= close_calls_flag }
}
