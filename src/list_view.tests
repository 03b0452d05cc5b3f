import system { FakeDisk }
import ./screens { app_of, down, end, frame_after, lines_of }

with Fs, Disk, FileInfo, FileControl = FakeDisk.new()

test "the list marks each language's problems, beside the source's words" {
  lines = lines_of(frame_after([]))
  expect lines.has("Key nb en As read in nb")
  expect lines.has("felles.oss · F oss") and lines.has("hjem.hei · D Hei, Kari")
  expect lines.has("hjem.ring · M Ring oss")
}

test "the selected row's marks are spelled out" {
  expect lines_of(frame_after([down])).has("D Dropped placeholder: en")
}

test "languages share one column of marks if there's no room for one each" {
  expect lines_of(frame_after([], size: (36, 24))).has("hjem.hei D Hei, Kari")
  expect lines_of(frame_after(["l{down}\r"], size: (36, 24))).has("hjem.hei · Hei, Kari")
}

test "choosing a language lists what its readers get" {
  expect lines_of(frame_after(["l{end}\r"])).has("hjem.ring · M Call oss")
}

test "a line break is marked in the list, and kept in an open message" {
  app = app_of(["nb a=Hilsen\noss"])
  expect lines_of(frame_after([], app)).has("a · Hilsen↵oss")
  expect lines_of(frame_after(["\r"], app)).has("oss")
}
