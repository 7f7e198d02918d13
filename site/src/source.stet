// What a build was given as, which is a listing or a bundler's report.
import ./build { Build }
import ./digest { Digest, digest_of }
import ./listing { Problem }
import ./metafile { BadReport }
import ./report

const longest_report_kept = 100_000

// A digest stands in for a large report while the text is blank.
pub data Source { text: Text, digest: Digest? = none }

pub type Reading = blank | unreadable(List<Problem>) | refused(BadReport) | readable(Build)

pub fn is_large_report(text: Str) -> Bool {
  text.size > longest_report_kept and metafile.is_report(text)
}

pub fn Source.new(text: Str) -> Source {
  if is_large_report(text) { Source { text: "", digest: digest_of(text) } } else { Source { text } }
}

pub fn Source.is_blank(self) -> Bool { @text.is_blank() and @digest is none }

pub fn Source.is_digest(self) -> Bool { @text.is_blank() and @digest is not none }

pub fn Source.is_report(self) -> Bool { @is_digest() or metafile.is_report(@text) }

// Without a digest that has been written over.
pub fn Source.settled(self) -> Source {
  if @is_digest() { Source { text: "", digest: @digest } } else { Source(@text) }
}

pub fn Source.is_readable(self) -> Bool { @reading() is :readable(_) }

pub fn Source.reading(self) -> Reading {
  if not @text.is_blank() { return read_text(@text) }
  match @digest {
    some(:accepted(outline)) => :readable(outline.build()
      else return :refused(BadReport { message: "The saved report is damaged." }))
    some(:refused(message)) => :refused(BadReport { message })
    none => :blank
  }
}

fn read_text(text: Str) -> Reading {
  if metafile.is_report(text) {
    return :readable(report.parse(text) catch refusal { return :refused(refusal) })
  }

  :readable(listing.parse(text) catch refusal { return :unreadable(refusal.problems) })
}
