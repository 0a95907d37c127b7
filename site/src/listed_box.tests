import ./helpers { ports_line, reasons, summary }
import ./manifest { Manifest }

test "a slot that lost its leading zero in a spreadsheet gets it back" {
  text = ports_line + "A,40,20182,Colombo\nB,40,100182,Colombo"
  expect summary(text) == ["A 40 020182 2", "B 40 100182 2"]
  expect Manifest.read(text).padded_count == 1
}

expect reasons("A,40,020182") == [:too_few_cells]
expect reasons(",40,020182,Colombo") == [:no_number]
expect reasons("A,30,020182,Colombo") == [:bad_length("30")]
expect reasons("A,400,020182,Colombo") == [:bad_length("400")]
expect reasons("A,40,020183,Colombo") == [:bad_slot("020183", :odd_tier)]
expect reasons("A,40,14028x,Colombo") == [:bad_slot("14028x", :not_six_digits)]
expect reasons("A,40,20183,Colombo") == [:bad_slot("20183", :not_six_digits)]
expect reasons("Slot,Size,POD,Box\n020182,40,Colombo") == [:too_few_cells]

// This ISO code is a forty-footer's, so it mustn't be read as 45 feet.
expect reasons("A,45G1,020182,Colombo") == [:bad_length("45G1")]
