import ./manifest { Manifest }

test "lines may end in LF, CR LF or CR" {
  text = "Ports: Singapore\n,,,\nA,20,010102,Singapore".replace("\n", each("\n", "\r\n", "\r"))
  manifest = Manifest.read(text)
  expect manifest.containers.map(box => box.line) == [3] and manifest.skipped == []
}
