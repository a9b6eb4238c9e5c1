import ./unzip { unzip }

fn archive_of(texts: [Text]) -> List<u8> {
  var archive = Archive(), bytes = List<u8>()
  for i, text in texts { bytes.extend(archive.file("file-{i}", text)) }
  bytes + archive.end("the end")
}

test "an archive's files can be read back" (texts: List<Text>) {
  files = unzip(archive_of(texts))
  expect files.keys() == List.filled_by(texts.size, i => "file-{i}") and files.values() == texts
}

test "the first file is at a fixed place, and the comment comes last" {
  bytes = archive_of(["123456789"])
  expect bytes.le32(14) == some(0xcbf4_3926)  // CRC-32's published check value
  expect bytes[30..].starts_with("file-0123456789") and bytes.ends_with("the end")
}
