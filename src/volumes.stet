// How a book's chapters are divided into volumes.

const max_chapters = 100
const max_text_size = 16 << 20

// It has the chapters from `first` to `last`, whose data files came to `text_size` bytes as sent.
// `fingerprint` is that of the book's jobs up to `last`, or is empty if the volume is from before
// there were any.
pub data Volume { number: Int, first: Int, last: Int, text_size: Size, fingerprint: Text = "" }

pub fn Volume.file(self) -> Text { "volume-{@number.zero_pad(4)}.epub" }

pub fn Volume.chapter_range(self) -> Text {
  if @first == @last { "chapter {@first}" } else { "chapters {@first}–{@last}" }
}

pub fn chapter_count(volumes: [Volume]) -> Int { volumes.last()?.last else 0 }

// The volumes and their chapters are both numbered from 1, with no gap and no overlap.
spec fn are_in_order(volumes: [Volume]) -> Bool {
  every i, volume in volumes {
    volume.number == i + 1
      and volume.first <= volume.last
      and volume.first == if i == 0 { 1 } else { volumes[i - 1].last + 1 }
  }
}

spec fn are_within_limits(volumes: [Volume]) -> Bool {
  every volume in volumes {
    volume.last - volume.first < 100 and volume.text_size <= 16_777_216
  }
}

// Puts a book's next chapter into a volume.
pub fn place_next(edit volumes: List<Volume>, text_size: Size, fingerprint: Str) {
  // It begins a volume just when the last is full or would get too large, and is counted there.
  claim match (old volumes).last() {
    some(open) if open.last - open.first + 1 < 100 and open.text_size + text_size <= 16_777_216 =>
      volumes.size == (old volumes).size
        and volumes[volumes.size - 1].text_size == open.text_size + text_size
    else =>
      volumes.size == (old volumes).size + 1 and volumes[volumes.size - 1].text_size == text_size
  }

  // No chapter is left out, is in two volumes or moves, and no volume gets too large.
  claim chapter_count(volumes) == chapter_count(old volumes) + 1
  claim if are_in_order(old volumes) { are_in_order(volumes) }
  claim every i, earlier in old volumes {
    volumes[i].first == earlier.first and (volumes[i] == earlier or i == volumes.size - 1)
  }

  claim if are_within_limits(old volumes) and text_size <= 16_777_216 { are_within_limits(volumes) }

  number = chapter_count(volumes) + 1
  if volumes.last() is some(open) and open.has_room_for(text_size) {
    volumes[volumes.size - 1] = Volume {
      ..open,
      last: number,
      text_size: open.text_size + text_size,
      fingerprint,
    }
  } else {
    volumes.push(Volume {
      number: volumes.size + 1,
      first: number,
      last: number,
      text_size,
      fingerprint,
    })
  }
}

fn Volume.has_room_for(self, text_size: Size) -> Bool {
  @last - @first + 1 < max_chapters and @text_size + text_size <= max_text_size
}
