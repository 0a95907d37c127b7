// How a port order may be written, quotes and all. What the ship makes of it is in route.tests.
import test_tabs
import ./helpers { ports_of }
import ./manifest { Manifest, NoPortOrder }
import ./skipped { Skipped }
import ./steps { notices, open_whole_list, ports, table_column }

test "the port order may be written in several ways" {
  line = each(
    "Ports: SGSIN, LKCMB",
    "Port order: SGSIN > LKCMB",
    "ROTATION: SGSIN LKCMB",
    "Ports,SGSIN,LKCMB,",
    "ports:\tSGSIN\tLKCMB",
    "SGSIN -> LKCMB",
    "SGSIN;LKCMB",
    `"Ports: SGSIN → LKCMB",,,`,
    "\u{feff}Ports: SGSIN, LKCMB",
  )
  expect ports_of(line) == "SGSIN|LKCMB"
}

expect ports_of("Ports: Singapore > Port Klang > Nhava Sheva > Le Havre")
  == "Singapore|Port Klang|Nhava Sheva|Le Havre"

expect ports_of("Ports: SINGAPORE, NHAVA SHEVA, JEDDAH") == "SINGAPORE|NHAVA SHEVA|JEDDAH"
expect ports_of("Ports: SGSIN LKCMB, NLRTM") == "SGSIN LKCMB|NLRTM"

// A port with no name would take the boxes that have no destination.
expect ports_of("Ports: Singapore >\u{a0}> Colombo") == "Singapore|Colombo"

expect ports_of(`"Ports: Singapore, Colombo",,,`) == "Singapore|Colombo"

// A sheet's separators come after a port order that was typed into one cell.
expect ports_of("Ports: Busan, Ningbo, Shekou, Singapore;;;") == "Singapore|Busan|Ningbo|Shekou"
expect ports_of("Ports: Singapore; Colombo; Jeddah,,,") == "Singapore|Colombo|Jeddah"

// Nor are its quotes part of a port's name.
expect ports_of(`"Singapore, Colombo",,,`) == "Singapore|Colombo"
expect ports_of(`"Singapore","Colombo"`) == "Singapore|Colombo"

// A sheet's empty cells separate nothing, and a whole port order may be in one cell's quotes.
expect ports_of("Ports: SGSIN LKCMB NLRTM,,,") == "SGSIN|LKCMB|NLRTM"
expect ports_of(`Ports:,"Singapore, Colombo",,`) == "Singapore|Colombo"

expect ports_of("Ports: SGSIN, NHAVA SHEVA") == "SGSIN|NHAVA SHEVA"
expect ports_of(`Ports: Singapore, "Portland, OR"`) == "Singapore|Portland, OR"

expect ports_of(`"Ports: Portland, OR",Colombo`) == "Portland, OR|Colombo"
expect ports_of(`"Ports: SGSIN, NHAVA SHEVA",,`) == "SGSIN|NHAVA SHEVA"
expect ports_of(`Ports,"SGSIN LKCMB",,`) == "SGSIN|LKCMB"

test "quotes that aren't round one of several cells hold nothing together" {
  line = each(
    `Ports: Singapore, "Colombo, Jeddah`,
    `Ports: Singapore", Colombo", Jeddah`,
    `Ports: Singapore, "Colombo, "Jeddah"`,
    `"Ports: Singapore, ""Colombo, Jeddah""",,,`,
  )
  expect ports_of(line) == "Singapore|Colombo|Jeddah"
}

test "a list without a port order is refused" {
  text = each("", "Ports:", "A,40,020182,Colombo", "Container,Length,Slot,Port", "Stowage list")
  expect Manifest.read(text) fails NoPortOrder {}
}

test "an empty label may stand over the port order" {
  text = "Ports:\nSingapore, Colombo\nA,40,020182,Colombo\nJeddah, Busan"
  expect ports_of(text) == "Singapore|Colombo"
  expect Manifest.read(text).skipped == [Skipped { line: 4, reason: :too_few_cells }]
}

// Its later lines would be lost, so a port order with no label has to be on one line.
expect Manifest.read("Singapore,\"Port\nKlang\",Colombo") fails NoPortOrder {}

// Names that could be taken for two ports, and some that could make the others look like codes.
table Name | text: Str {
  locode   | "LKCMB"
  capitals | "NHAVA SHEVA"
  words    | "Port Klang"
  comma    | "Portland, OR"
  both     | "TANGA; TZTGT, MWANI"
}

test "ports that are set apart are read back whole, however they're written" (
  first: Name,
  others: List<Name>,
) {
  var names: List<Text> = [first.text, "SGSIN"]
  for name in others {
    if not names.has(name.text) { names.push(name.text) }
  }

  (separator, is_all_quoted) = (each(", ", ",", ";", "\t", ",,", " > "), each(false, true))
  label = each("Ports: ", "Ports,", `"Ports:";`, "")
  cells = names.map(name => if is_all_quoted or name.has(',') { "\"{name}\"" } else { name })
  line = "{label}{cells.join(separator)}{each("", ",,,", `;"";""`)}"
  expect Manifest.read(line).route.ports.map(stop => stop.name) == names[1..] + names[..1]
}

test "a port's name isn't cut at its spaces, or at a comma inside its quotes" with test_tabs {
  (order, first, destination, second) = each(
    ("Ports: SGSIN, NHAVA SHEVA", "SGSIN", "Nhava Sheva", "NHAVA SHEVA"),
    (`Ports: Singapore, "Portland, OR"`, "Singapore", `"Portland, OR"`, "Portland, OR"),
  )
  tab = open_whole_list([order, "A,40,020182,{first}", "B,40,020184,{destination}"])
  expect ports(tab) == [first, second]
    and notices(tab) == []
    and table_column(tab, "Problem", of: "Problems") == []
  tab.click("At {second}")
  expect table_column(tab, "Container", of: "Coming off") == ["B"]
}
