// Which separator a line is split by.
import test_tabs
import ./helpers { ports_line, reasons, sheet_top, summary, two_ports, with_remarks }
import ./steps { container_count, figures, notices, open_whole_list }

test "cells may be separated by commas, semicolons, tabs or spaces" {
  line = each(
    "A,40,020182,Port Klang",
    "A;40';020182;Port Klang",
    "A\t40 ft\t020182\tPort Klang\t",
    "A  40HC 020182   Port Klang",
    `"A","40","020182","Port Klang"`,
    `A, 40", 020182, Port Klang`,
    "A,40,020182,Port Klang,fragile; keep dry",
  )
  expect summary(ports_line + line) == ["A 40 020182 1"]
}

test "a remark's punctuation isn't taken for the line's separator" {
  line = each(
    "A;40;020182;Colombo;Bolts, nuts, screws, washers, nails",
    `A,40,020182,Colombo,"a;b;c;d;e;f"`,
    "A,\t40,\t020182,\tColombo",
  )
  expect summary(ports_line + line) == ["A 40 020182 2"]
}

test "a row with a mistake is reported for it, whatever its remark could be taken for" {
  remark = each("DG; 20 drums; 18500", "was; 40; 020186; x", "x;Box;Size;Slot;POD;y;z")
  expect reasons("{with_remarks}B,40,0201,Colombo,{remark}") == [:bad_slot("0201", :not_six_digits)]
  expect reasons("{with_remarks},,,,{remark}") == [:no_number]
}

test "a typed line is read under column names that have another separator" {
  (names, line) = each(
    (with_remarks, "A;40;020182;Colombo;Bolts, nuts, screws, washers, nails"),
    (with_remarks, "A 40 020182 Colombo"),
    (with_remarks.replace(",", "\t"), "A,40,020182,Colombo\t\t\t\t"),
    ("Container Length Port Slot\n", "A, 40, Colombo, 020182"),
  )
  expect summary(ports_line + names + line) == ["A 40 020182 2"]
}

test "a remark's semicolons neither knock out its box nor make up another" with test_tabs {
  (separator, last) = each(
    (",", "B,40,020184,Colombo,DG; 20 drums; 18500"),
    (",", "B,40,020184,Colombo,was; 40; 020186; x"),
    (",", `B,40,020184,Colombo,"was; 40; 020186; x"`),
    ("\t", "B,40,020184,Colombo"),
  )
  tab = open_whole_list([two_ports, sheet_top.replace(",", separator), last])
  expect container_count(tab) == "2 containers"
    and figures(tab) == "1 1 1 0 0"
    and notices(tab) == []
}

test "each line is read under the latest column names, whatever its separator" with test_tabs {
  tab = open_whole_list([
    two_ports,
    "Slot POD Size Box",
    "020182 Singapore 40 A",
    "Container;Length;Slot;POD",
    "B;40;020184;Colombo",
    "C,40,020186,Colombo",
  ])
  expect container_count(tab) == "3 containers"
  expect figures(tab) == "1 1 2 0 0" and notices(tab) == []
}
