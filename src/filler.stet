// Decides which new passages are filler: those that only fill in an earlier passage's frame.
import ./corpus { Amount }
import ./passages { Fingerprint }

// A new passage, which has no frame if it's a title. It's redated if it only changes another's
// date.
pub data Framed { frame: Fingerprint?, is_redated: Bool, characters: Size }

// `position` is the passage's among its page's new passages.
pub data FillerPassage { position: u32, frame: Fingerprint }

// The part of a page's new text that's filler.
pub data Filler { amount: Amount = Amount {}, passages: List<FillerPassage> = [] }

// The frames of all the new passages so far.
pub type Frames { seen: Set<Fingerprint> = Set() }

pub fn Frames.new() -> Frames { Frames {} }

pub fn Frames.add_page(edit self, new: [Framed]) -> Filler {
  var filler = Filler {}
  for position, passage in new {
    frame = passage.frame else continue
    is_first = @seen.add(frame)
    if is_first or passage.is_redated { continue }
    filler.amount.add(Amount { passages: 1, characters: passage.characters })
    filler.passages.push(FillerPassage { position: u32(position), frame })
  }

  filler
}
