// A phrase that an editor has barred from a story, by splitting it off.
import ./folding { Folding }
import ./report { Report }

// What was typed is kept, since new tables may fold it differently.
pub data Bar { typed: Text, phrase: Text }

pub fn Bar.new(typed: Str, folding: Folding) -> Bar {
  Bar { typed, phrase: folding.key_words(typed).join(" ") }
}

pub fn is_barred(report: Report, bars: [Bar]) -> Bool {
  claim result == not is_clear_of(report, bars)

  if bars.is_empty() { return false }
  phrases = report.phrases()
  bars.any(bar => phrases.has(bar.phrase))
}

pub spec fn is_clear_of(report: Report, bars: [Bar]) -> Bool {
  every bar in bars { not report.has_phrase(bar.phrase) }
}
