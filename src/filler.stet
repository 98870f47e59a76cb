// Decides which new passages are filler: those that only fill in an earlier passage's frame.
import ./corpus { Amount }
import ./passages { Fingerprint }

// A new passage, which has no frame if it's a title. It's redated if it only changes another's
// date.
pub data Framed { frame: Fingerprint?, is_redated: Bool, characters: Size }

// `position` is the passage's among its page's new passages.
pub data FillerPassage { position: u32, frame: Fingerprint }

// The part of a page's new text that's filler.
pub data Filler { amount: Amount = Amount {}, passages: List<FillerPassage> = [] }

// The frames of all the new passages so far.
pub type Frames {
  seen: Set<Fingerprint> = Set(),
  // Every passage that's been added, in order.
  pub readonly history: ProofOnly<List<Framed>> = proof_only([]),
}
  claim every frame: Fingerprint { @seen.has(frame) == has_frame(@history, frame) }

spec fn has_frame(passages: [Framed], frame: Fingerprint) -> Bool {
  any passage in passages { passage.frame == frame }
}

// The filler among a page's new passages. Those above a passage on its own page are earlier too.
spec fn filler_on(earlier: [Framed], new: [Framed]) -> List<Framed> {
  last = new.last() else return []
  above = new[..new.size - 1]
  is_filler =
    not last.is_redated and last.frame is some(frame) and has_frame(earlier + above, frame)
  if is_filler { filler_on(earlier, above) + [last] } else { filler_on(earlier, above) }
}

// The amount is exactly that of the page's filler, and the list has that many of its passages, each
// with a frame that an earlier passage had.
pub spec fn Filler.is_exact(self, earlier: [Framed], new: [Framed]) -> Bool {
  found = filler_on(earlier, new)
  @amount.passages == found.size
    and @amount.characters == found.sum(passage => passage.characters)
    and @passages.size == found.size
    and every each in @passages {
      each.position < new.size
        and new[each.position].frame == each.frame
        and has_frame(earlier + new[..each.position], each.frame)
    }
}

pub fn Frames.new() -> Frames { Frames {} }

pub fn Frames.add_page(edit self, new: [Framed]) -> Filler {
  claim @history == old @history + new and result.is_exact(old @history, new)

  // No passage is left out of a yield twice, so a yield can't be less than nothing.
  claim result.amount.passages + new.count(passage => passage.is_redated) <= new.size

  var filler = Filler {}
  for position, passage in new {
    invariant every frame: Fingerprint {
      @seen.has(frame) == has_frame(old @history + new[..position], frame)
    }

    invariant filler.is_exact(old @history, new[..position])

    frame = passage.frame else continue
    is_first = @seen.add(frame)
    if is_first or passage.is_redated { continue }
    filler.amount.add(Amount { passages: 1, characters: passage.characters })
    filler.passages.push(FillerPassage { position: u32(position), frame })
  }

  @history = proof_only(@history + new)
  filler
}
