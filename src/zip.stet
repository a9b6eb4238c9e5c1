// Writes a ZIP archive, a file at a time and without compression (PKWARE's APPNOTE, section 4.3).
// There's no ZIP64, so an archive has to stay under 4 GiB and 65,536 files.
import crc

const version = 10  // 1.0, which every reader knows

// Every file is dated 1980-01-01, so the same files always make the same bytes.
const dos_date = (1 << 5) | 1

// `size` is that of the files so far, and `directory` lists them for the archive's end.
pub type Archive { size: Size = 0, file_count: Size = 0, directory: List<u8> = [] }

pub fn Archive.new() -> Archive { Archive {} }

// Returns the bytes that add this file to the archive. Its name has to be ASCII.
pub fn Archive.file(edit self, name: Str, contents: [u8]) -> List<u8> {
  details = file_details(name, contents)
  @directory.extend("PK\u{1}\u{2}")
  @directory.put_le16(version)
  @directory.extend(details)
  @directory.grow_by(10, 0)  // It has no comment, disk number or attributes.
  @directory.put_le32(u32(@size))
  @directory.extend(name)

  bytes = concat(["PK\u{3}\u{4}", details, name, contents])
  @size += bytes.size
  @file_count += 1
  bytes
}

// Returns the archive's last bytes, which end with the comment.
pub fn Archive.end(self, comment: Str) -> List<u8> {
  var bytes = concat([@directory, "PK\u{5}\u{6}"])
  bytes.grow_by(4, 0)  // It's all on the first disk.
  for _ in 0..2 { bytes.put_le16(u16(@file_count)) }
  bytes.put_le32(u32(@directory.size))
  bytes.put_le32(u32(@size))
  bytes.put_le16(u16(comment.size))
  bytes.extend(comment)
  bytes
}

// These fields are in both a file's header and its entry in the directory.
fn file_details(name: Str, contents: [u8]) -> List<u8> {
  var bytes = List<u8>()
  bytes.put_le16(version)
  bytes.grow_by(6, 0)  // It has no flags, compression or time of day.
  bytes.put_le16(dos_date)
  bytes.put_le32(crc.crc32(0, contents))
  for _ in 0..2 { bytes.put_le32(u32(contents.size)) }  // as it's stored, and as it's read
  bytes.put_le16(u16(name.size))
  bytes.put_le16(0)  // EPUB forbids an extra field on its first file.
  bytes
}
