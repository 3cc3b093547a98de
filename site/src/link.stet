// Writes a drawing and its limit as text for the page's address, and reads them back.
import codec
import ./sketch { Dot, Sketch }

pub const greatest_limit = 20

// The most that a hill may be lowered, in meters.
pub type Limit = Int where 0 <= it <= greatest_limit

pub data Design { drawing: Sketch, limit: Limit }

// The first byte is the limit, and each dot takes four more.
pub fn encode(design: Design) -> Text {
  var bytes: List<u8> = [u8(design.limit)]
  for dot in design.drawing.dots {
    bytes.put_be16(u16(dot.x))
    bytes.put_be16(u16(dot.height))
  }

  codec.base64_url(bytes)
}

// A link can hold anything, so its dots are held to the same limits as a pen's.
pub fn decode(text: Str) -> Design? {
  bytes = try codec.from_base64(text)
  if bytes.size % 4 != 1 { return none }

  var drawing = Sketch()
  for dot in bytes[1..].chunks(4) {
    drawing.add(Dot.nearest(F64(try dot.be16(0)), F64(try dot.be16(2))))
  }

  if not drawing.is_big_enough() { return none }
  Design { drawing, limit: try Limit.of(Int(bytes[0])) }
}
