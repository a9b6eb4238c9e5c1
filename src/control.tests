fn print(file: Str, format: Format = :plain) -> Print { Print { file: copy file.bytes, format } }

test "a control file from BSD's lpr" {
  contents = "Hvax\nPann\nJMarch payroll\nCvax\nLann\nfdfA017vax\nUdfA017vax\nNpayroll.lst\n"
  expect parse(contents)
    == Control { title: "March payroll", owner: "ann", host: "vax", prints: [print("dfA017vax")] }
}

test "files keep the control file's order, and extra copies are dropped" {
  expect parse("ldfB\nldfB\nrdfA\npdfC\nfdfB\n").prints
    == [print("dfB"), print("dfA", :fortran), print("dfC")]
}

test "lines may end in CR LF, and the last needn't end at all" {
  expect parse("Pann\r\n\r\nfdfA\r\nJsales")
    == Control { title: "sales", owner: "ann", host: "", prints: [print("dfA")] }
}

test "a job with no name takes its title, or else its source file's name" {
  expect parse("Nsource\nTtitle\nJname\nfdfA\n").title == "name"
  expect parse("Nsource\nTtitle\nJ \nfdfA\n").title == "title"
  expect parse("fdfA\nNfirst\nfdfB\nNsecond\n").title == "first"
  expect parse("fdfA\n").title == "Untitled"
}

test "a name may be in UTF-8 or Windows-1252, and is cut to one short line" {
  expect parse("Jcafé\nfdfA\n").title == "café"
  expect parse(concat(["Jcaf", [0xe9], "\nfdfA\n"])).title == "café"
  expect parse("Ja\u{1b}b\u{0}\nfdfA\n").title == "a b"
  expect parse("J{"é".repeat(300)}\nfdfA\n").title == "é".repeat(100)
}

test "a name from Windows keeps its dashes and euro signs" {
  expect parse(concat(["JCaf", [0xe9], " ", [0x96], " 5 ", [0x80], "\nfdfA\n"])).title
    == "Café – 5 €"
}

test "each byte of a title, owner or host that isn't UTF-8 reads as it does in Windows-1252" {
  title_letter = each("J", "T", "N")
  for byte in 0x80..=0xff {
    name = concat(["1", [u8(byte)], "2"])
    control = parse(concat([title_letter, name, "\nP", name, "\nH", name, "\nfdfA\n"]))
    expected = "1{windows_1252.reference(u8(byte), unassigned: " ")}2"
    expect control.title == expected and control.owner == expected and control.host == expected
  }
}

test "a job is refused if any of its files isn't text" {
  letter = each("c", "d", "g", "n", "o", "t", "v")
  expect parse("fdfA\n{letter}dfB\n") fails :not_text
}

test "a job may have 256 data files" {
  lines = List.filled_by(257, i => "fdf{i}")
  expect parse(lines[..256].join("\n")).prints.size == 256
  expect parse(lines.join("\n")) fails :too_many_files
}

expect parse("") fails :nothing_to_print
expect parse("Hvax\nPann\nUdfA017vax\n") fails :nothing_to_print

test "any bytes are either read or refused" (contents: List<u8>) {
  control = parse(contents + "\nfdfA".bytes) catch _ { return }
  expect control.prints.count(it => it.file == "dfA") == 1
}
