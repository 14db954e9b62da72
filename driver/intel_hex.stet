// Writes a snapshot's data as Intel HEX.

part of snapshot

table RecordKind          | code: u8 {
  data                    | 0
  end_of_file             | 1
  extended_linear_address | 4
}

// A data record never crosses a multiple of this, and so never crosses one of 64 KiB either.
const record_size = 16

// Spans that have no data are left out.
pub fn Snapshot.intel_hex(self) -> Text {
  claim terminates

  var text = "", upper_half: u16? = none
  for span in @spans {
    var offset = 0
    while offset < span.bytes.size {
      address = u32(span.address + offset)
      upper = u16(address >> 16)
      if upper_half != upper {
        text.add(record(:extended_linear_address, 0, upper.be_bytes()))
        upper_half = upper
      }

      end = min(offset + record_size - address % record_size, span.bytes.size)
      text.add(record(:data, u16.wrap(address), span.bytes[offset..end]))
      offset = end
    }
  }

  text.add(record(:end_of_file, 0, []))
  text
}

fn record(kind: RecordKind, address: u16, contents: [u8]) -> Text {
  require contents.size <= record_size

  var bytes: List<u8> = [u8(contents.size)]
  bytes.put_be16(address)
  bytes.push(kind.code)
  bytes.extend(contents)

  // The checksum makes the record's bytes add up to a multiple of 256.
  var checksum: u8 = 0
  for byte in bytes { checksum = checksum -% byte }
  bytes.push(checksum)
  ":{codec.hex(bytes).upper_ascii()}\n"
}
