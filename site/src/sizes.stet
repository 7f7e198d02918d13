// Reads sizes as people write them, and writes them back.

// No phone holds a terabyte of one app, so a larger size is a slip. The limit also keeps every
// total far from overflowing.
pub const max_bytes = 1_000_000_000_000

pub type Bytes = Int where 0 <= it <= max_bytes

const number_characters = ascii_set("0123456789.,")
const max_decimals = 6

// A kilobyte is 1,000 bytes, as it is in the app stores.
table bytes_in(unit: Str) -> Int? {
  "" or "b" or "byte" or "bytes" => 1
  "k" or "kb"                    => 1000
  "m" or "mb"                    => 1_000_000
  "g" or "gb"                    => 1_000_000_000
  "kib"                          => 1024
  "mib"                          => 1_048_576
  "gib"                          => 1_073_741_824
  else                           => none
}

// Reads a size such as "1,204", "88 KB" or "1.5MiB", to the nearest byte.
pub fn parse(text: Str) -> Bytes? {
  written = text.trim()
  number_end = written.bytes.skip(0, number_characters)
  unit = try bytes_in(written[number_end..].trim().lower_ascii())
  (whole, decimals) = written[..number_end].cut('.')
  whole_bytes = try (try parse_whole(whole)).checked_mul(unit)
  fraction_bytes = if decimals is some(digits) { try parse_fraction(digits, unit) } else { 0 }
  Bytes.of(try whole_bytes.checked_add(fraction_bytes))
}

// Commas may only set off thousands, so that "1,5 MB" is refused and not read as 15 MB.
fn parse_whole(text: Str) -> Int? {
  number = try text.replace(",", "").parse_digits(10)
  if text.has(',') and text != number.with_commas() { return none }
  number
}

// There's no such thing as part of a byte, so "1.204" is refused. Its unit has been left out, or
// its dot sets off thousands.
fn parse_fraction(digits: Str, unit: Int) -> Int? {
  if unit == 1 or digits.size > max_decimals { return none }
  divide_to_nearest(try digits.parse_digits(10) * unit, 10.pow(digits.size))
}

fn divide_to_nearest(amount: Int, divisor: Int) -> Int { (amount + divisor / 2) / divisor }

// A size to read at a glance, such as "412 B", "8.4 KB", "310 KB" or "1.25 MB".
pub fn rounded(bytes: Int) -> Text {
  amount = bytes.abs()
  sign = if bytes < 0 { "−" } else { "" }
  if amount < 1000 { return "{sign}{amount} B" }

  tenths = divide_to_nearest(amount, 100)
  if tenths < 100 { return "{sign}{tenths / 10}.{tenths % 10} KB" }

  kilobytes = divide_to_nearest(amount, 1000)
  if kilobytes < 1000 { return "{sign}{kilobytes} KB" }

  hundredths = divide_to_nearest(amount, 10_000)
  "{sign}{(hundredths / 100).with_commas()}.{(hundredths % 100).zero_pad(2)} MB"
}

// A size to the byte, such as "1,250,114 B".
pub fn exact(bytes: Int) -> Text {
  sign = if bytes < 0 { "−" } else { "" }
  "{sign}{bytes.abs().with_commas()} B"
}

pub fn rounded_change(bytes: Int) -> Text { plus_for(bytes) + rounded(bytes) }

pub fn exact_change(bytes: Int) -> Text { plus_for(bytes) + exact(bytes) }

fn plus_for(bytes: Int) -> Text {
  if bytes > 0 { "+" } else { "" }
}

// A size for a field: as short as it can be while it still reads back exactly.
pub fn editable(bytes: Bytes) -> Text {
  if bytes % 1_000_000 == 0 { return "{bytes / 1_000_000} MB" }
  if parse(rounded(bytes)) == bytes { rounded(bytes) } else { exact(bytes) }
}
