fn ranges_for(sizes: [Size]) -> List<Text> {
  var volumes = List<Volume>()
  for size in sizes { place_next(edit volumes, size, "") }
  volumes.map(volume => volume.chapter_range())
}

test "a volume has 100 chapters at most" {
  expect ranges_for(List.filled(100, 5)) == ["chapters 1–100"]
  expect ranges_for(List.filled(101, 5)) == ["chapters 1–100", "chapter 101"]
  expect ranges_for(List.filled(102, 5)) == ["chapters 1–100", "chapters 101–102"]
}

test "a volume has 16 MiB of text at most" {
  expect ranges_for([8_388_608, 8_388_608, 2]) == ["chapters 1–2", "chapter 3"]
  expect ranges_for([8_388_608, 8_388_609, 2]) == ["chapter 1", "chapters 2–3"]
  expect ranges_for([16_777_216, 1, 16_777_216]) == ["chapter 1", "chapter 2", "chapter 3"]
}

expect Volume { number: 2, first: 101, last: 101, text_size: 5 }.file() == "volume-0002.epub"
