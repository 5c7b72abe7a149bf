// The proof that what src/syntax.stet writes reads back the same.
part of syntax

// The text has no spaces or punctuation, so it's neither trimmed nor cut.
spec fn is_word(text: [u8]) -> Bool {
  text.size > 0 and every byte in text { byte is '0'..='9' | 'a'..='z' }
}

proof fn count_reads_back(count: Count) {
  claim is_word("{count}") and parse_count("{count}") == count
}

proof fn window_reads_back(window: Window) {
  claim is_word(format_window(window)) and parse_window(format_window(window)) == window
}

proof fn word_is_trimmed(text: Str) {
  require is_word(text)
  claim unicode.trim(text) == text and not text.has('/') and not text.has('@') and not text.has(',')
}

proof fn cap_reads_back(cap: Cap) {
  claim parse_cap(format_cap(cap)) == cap
  claim spells(format_cap(cap), cap)
  claim unicode.trim(format_cap(cap)) == format_cap(cap) and not format_cap(cap).has(',')

  count = "{cap.count}"
  window = format_window(cap.window)
  count_reads_back(cap.count)
  window_reads_back(cap.window)
  word_is_trimmed(count)
  word_is_trimmed(window)
  if cap.scope is :ad {
    prove window.cut('@') == (window, none)
  } else {
    prove format_cap(cap) == count + "/" + (window + "@" + "campaign")
    word_is_trimmed("campaign")
  }
}

// `parse` reads this piece of a string as this cap.
spec fn spells(piece: [u8], cap: Cap) -> Bool {
  piece.utf8() is some(text) and parse_cap(unicode.trim(text)) returns parsed and parsed == cap
}

spec fn spell(pieces: [[u8]], all_caps: [Cap]) -> Bool {
  pieces.size == all_caps.size and every at, cap in all_caps { spells(pieces[at], cap) }
}
