// Collects a list's showings, and holds each ad to one spelling. Names are compared by their bytes
// everywhere else, so two that are the same in Unicode's normal form NFC would get two allowances.
import unicode
import ./caps { Ad, Showing }

// `first_line` is where the name first appeared, in its other spelling.
pub data Respelled { first_line: Int }

type FirstUse { ad: Ad, line_number: Int }

// `first_uses` is keyed by each name in NFC.
pub type Collected { pub readonly showings: List<Showing>, first_uses: Map<Text, FirstUse> }
  claim every showing in @showings {
    @first_uses.get(unicode.nfc(showing.ad.name)) is some(first) and first.ad == showing.ad
  }

  claim every key, first in @first_uses {
    key == unicode.nfc_spec(first.ad.name) and any showing in @showings { showing.ad == first.ad }
  }

pub fn Collected.new() -> Collected { Collected { showings: [], first_uses: Map() } }

pub fn Collected.add(edit self, take showing: Showing, line_number: Int) {
  // A showing is refused just when it respells an earlier name, and is otherwise kept as it is.
  claim fails == any earlier in old @showings {
    earlier.ad != showing.ad
      and unicode.nfc_spec(earlier.ad.name) == unicode.nfc_spec(showing.ad.name)
  }

  claim if succeeds { @showings == old @showings + [showing] }

  first = @first_uses.get_or_insert_by(unicode.nfc(showing.ad.name), () => FirstUse {
    ad: showing.ad,
    line_number,
  })

  if first.ad != showing.ad { fail Respelled { first_line: first.line_number } }
  @showings.push(showing)
}
