// A trick written as one word, to save or to put in a link. It has the dog's pattern, the name, the
// thumbs and a checksum, with dots between them.
import codec
import crc
import ../rules/pattern
import ../rules/plate { Offset, Percent, Press }
import ./trick { Name, Thumbs, Trick }

// Each step takes three bytes. This is all three of them when the thumb is off the plate.
const lifted: u8 = 255

pub fn write(trick: Trick) -> Text {
  // Of a link's 8,000 characters, this leaves over 500 for the site's address.
  claim result.size <= 7_404

  (name, thumbs) = (codec.base64_url(trick.name), codec.base64_url(pack(trick.thumbs)))
  body = "{pattern.write(trick.rig)}.{name}.{thumbs}"
  "{body}.{checksum(body)}"
}

// Returns the whole trick or nothing.
pub fn parse(text: Str) -> Trick? {
  (body, some(sum)) = text.cut_last('.') else return none
  if sum != checksum(body) { return none }
  (dog, some(rest)) = body.cut('.') else return none
  (name, some(thumbs)) = rest.cut('.') else return none
  Trick {
    name: try Name.of(try (try codec.from_base64(name)).utf8()),
    rig: try pattern.parse(dog),
    thumbs: try Thumbs.of(try unpack(try codec.from_base64(thumbs))),
  }
}

// Every step of the thumb comes back exactly, so a take can't drift as it's played.
pub proof fn thumbs_read_back(thumbs: Thumbs) { claim unpack(pack(thumbs)) == some(thumbs) }

fn checksum(body: Str) -> Text {
  claim result.size == 8

  var sum = List<u8>()
  sum.put_be32(crc.crc32(0, body))
  codec.hex(sum)
}

// Whether the three bytes at this step stand for this thumb.
spec fn says(bytes: [u8], step: Int, thumb: Press?) -> Bool {
  require 0 <= 3 * step <= bytes.size - 3

  (forward, rightward, force) =
    (Int(bytes[3 * step]), Int(bytes[3 * step + 1]), Int(bytes[3 * step + 2]))
  if thumb is some(press) {
    forward == press.forward + 100 and rightward == press.rightward + 100 and force == press.force
  } else {
    forward == 255 and rightward == 255 and force == 255
  }
}

spec fn spells(bytes: [u8], thumbs: [Press?]) -> Bool {
  bytes.size == 3 * thumbs.size and every step in 0..thumbs.size { says(bytes, step, thumbs[step]) }
}

fn pack(thumbs: [Press?]) -> List<u8> {
  claim spells(result, thumbs)

  var bytes = List<u8>()
  for step, thumb in thumbs {
    invariant spells(bytes, thumbs[..step])

    if thumb is some(press) {
      bytes.extend([u8(press.forward + 100), u8(press.rightward + 100), u8(press.force)])
    } else {
      bytes.extend([lifted, lifted, lifted])
    }
  }

  bytes
}

fn unpack(bytes: [u8]) -> List<Press?>? {
  claim if result is some(thumbs) { spells(bytes, thumbs) }
  claim every thumbs: Thumbs {
    if spells(bytes, thumbs) { result is not none }
  }

  if bytes.size % 3 != 0 { return none }
  var thumbs = List<Press?>()
  for step in 0..bytes.size / 3 {
    (forward, rightward, force) = (bytes[3 * step], bytes[3 * step + 1], bytes[3 * step + 2])
    if forward == lifted and rightward == lifted and force == lifted {
      thumbs.push(none)
    } else {
      thumbs.push(Press {
        forward: try Offset.of(Int(forward) - 100),
        rightward: try Offset.of(Int(rightward) - 100),
        force: try Percent.of(Int(force)),
      })
    }
  }

  thumbs
}
