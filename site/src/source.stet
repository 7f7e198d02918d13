// What a build was given as, which is a listing or a bundler's report.
import ./build { Build }
import ./listing { Problem }
import ./metafile { BadReport }
import ./report

pub type Reading = blank | unreadable(List<Problem>) | refused(BadReport) | readable(Build)

pub fn read_text(text: Str) -> Reading {
  if text.is_blank() { return :blank }
  if metafile.is_report(text) {
    return :readable(report.parse(text) catch refusal { return :refused(refusal) })
  }

  :readable(listing.parse(text) catch refusal { return :unreadable(refusal.problems) })
}

// Earlier pages took a brace for the start of a name. A comment keeps such a listing a listing.
pub fn as_saved(text: Str) -> Text? {
  if read_text(text) is :readable(_) { return text }
  commented = "# A listing\n{text}"
  if read_text(commented) is :readable(_) { commented } else { none }
}
