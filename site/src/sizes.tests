test "sizes are read in the usual ways of writing them" {
  expect parse("0") == 0
  expect parse("421888") == 421_888
  expect parse("421,888 bytes") == 421_888
  expect parse(" 88 KB ") == 88_000
  expect parse("1.25mb") == 1_250_000
  expect parse("1.05 MB") == 1_050_000
  expect parse("2 MiB") == 2_097_152
  expect parse("2 GiB") == 2_147_483_648
  expect parse("1.3 KiB") == 1331
  expect parse("1.7 KiB") == 1741
  expect parse("1000 GB") == max_bytes
}

test "a size that could be misread is refused" {
  text = each("", "KB", "-4", "1,5 MB", "1.204", "1.2.3 MB", "1. MB", "12 apples", "1001 GB", "4é")
  expect parse(text) is none
}

expect parse("99999999999999999999 GB") is none

test "an exact size reads back" (bytes: Bytes) { expect parse(exact(bytes)) == bytes }

test "rounding moves on to the next unit at the right place" {
  expect [0, 999, 1000, 9949, 9950].map(rounded) == ["0 B", "999 B", "1.0 KB", "9.9 KB", "10 KB"]
  expect [999_499, 999_500, 1_054_999].map(rounded) == ["999 KB", "1.00 MB", "1.05 MB"]
}

test "a change has its sign" {
  expect [1500, 0, -1500].map(rounded_change) == ["+1.5 KB", "0 B", "−1.5 KB"]
  expect [1500, 0, -1500].map(exact_change) == ["+1,500 B", "0 B", "−1,500 B"]
}

test "a size in a field reads back" (bytes: Bytes) { expect parse(editable(bytes)) == bytes }

expect [editable(16_000_000), editable(15_500_000), editable(15_500_001)]
  == ["16 MB", "15.50 MB", "15,500,001 B"]
