import json
import ./command { report }
import ./samples { usual_reach }

// Changes one byte of a valid line, or cuts the line there.
test "a damaged line is refused, or comes out as valid JSON" (position: u16, new_byte: u8?) {
  members = `"uncertainty":7.5,"street":"Elm St","direction":"NB","divided":false`
  var bytes = copy report("01-01", "45", members).bytes
  index = Int(position) % bytes.size
  if new_byte is some(byte) { bytes[index] = byte } else { bytes.truncate(index) }
  var book = Casebook(usual_reach, 24h)
  line = (lines.read_raw(bytes, 1000) catch _ { return }) else return
  output = stamp_line(edit book, line) catch _ { return }
  expect json.parse(output).at("case").int() == 1
}
