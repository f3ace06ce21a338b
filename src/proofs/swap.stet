// What a swap does depends only on the entries near it.
part of swap

pub proof fn Swap.leaves_the_rest(self, frames: [Frame]) {
  claim have_same_shape(@applied_to(frames), frames)
  claim every at: Int, label: Size {
    if not @touches(at, label) { agree_at(@applied_to(frames), frames, at, label) }
  }

  prove every at in 0..frames.size {
    every label: Size {
      if not @labels().has(label) {
        exchanged(frames[at], @exchanges).get(label) == frames[at].get(label)
      }
    }
  } by {
    leaves_other_labels(frames[at], @exchanges)
  }
}

pub proof fn Swap.moves_alike(self, ours: [Frame], theirs: [Frame]) {
  require have_same_shape(ours, theirs)
  require every at: Int, label: Size {
    if @touches(at, label) { agree_at(ours, theirs, at, label) }
  }

  claim every at: Int, label: Size {
    if @touches(at, label) { agree_at(@applied_to(ours), @applied_to(theirs), at, label) }
  }

  prove every at in 0..ours.size {
    if @start <= at < @end {
      every label in @labels() {
        exchanged(ours[at], @exchanges).get(label) == exchanged(theirs[at], @exchanges).get(label)
      }
    }
  } by {
    if @start <= at < @end { exchanges_alike(ours[at], theirs[at], @exchanges, @labels()) }
  }
}

pub proof fn Swap.reduces_alike(self, links: [Link], ours: [Frame], theirs: [Frame]) {
  require have_same_shape(ours, theirs)
  require every at in @start..@end {
    every label: Size {
      if is_near(links, @labels(), label) { agree_at(ours, theirs, at, label) }
    }
  }

  claim disagreement(links, ours) - disagreement(links, @applied_to(ours))
    == disagreement(links, theirs) - disagreement(links, @applied_to(theirs))

  @leaves_the_rest(ours)
  @leaves_the_rest(theirs)
  @moves_alike(ours, theirs)
  spec ours_after = @applied_to(ours)
  spec theirs_after = @applied_to(theirs)
  prove every at in 0..ours.size {
    frame_disagreement(links, ours[at]) - frame_disagreement(links, ours_after[at])
      == frame_disagreement(links, theirs[at]) - frame_disagreement(links, theirs_after[at])
  } by {
    prove every link in links {
      (agree_on(link, ours[at], ours_after[at]) and agree_on(link, theirs[at], theirs_after[at]))
        or (agree_on(link, ours[at], theirs[at])
          and agree_on(link, ours_after[at], theirs_after[at]))
    } by {
      if @touches(at, link.a) or @touches(at, link.b) {
        prove is_near(links, @labels(), link.a) and is_near(links, @labels(), link.b)
      }
    }

    links_add_up(links, ours[at], ours_after[at], theirs[at], theirs_after[at])
  }
}

spec fn agree_on(link: Link, ours: [Point?], theirs: [Point?]) -> Bool {
  ours.get(link.a) == theirs.get(link.a) and ours.get(link.b) == theirs.get(link.b)
}

proof fn links_add_up(links: [Link], a: [Point?], b: [Point?], c: [Point?], d: [Point?]) {
  require every link in links {
    (agree_on(link, a, b) and agree_on(link, c, d))
      or (agree_on(link, a, c) and agree_on(link, b, d))
  }

  claim frame_disagreement(links, a) - frame_disagreement(links, b)
    == frame_disagreement(links, c) - frame_disagreement(links, d)

  if links.size > 0 { links_add_up(links[..links.size - 1], a, b, c, d) }
}

proof fn leaves_other_labels(frame: [Point?], exchanges: [Exchange]) {
  claim every label: Size {
    if not mentioned(exchanges).has(label) {
      exchanged(frame, exchanges).get(label) == frame.get(label)
    }
  }

  if exchanges.size > 0 { leaves_other_labels(frame, exchanges[..exchanges.size - 1]) }
}

proof fn exchanges_alike(ours: [Point?], theirs: [Point?], exchanges: [Exchange], labels: [Size]) {
  require ours.size == theirs.size
  require every exchange in exchanges { labels.has(exchange.a) and labels.has(exchange.b) }
  require every label in labels { ours.get(label) == theirs.get(label) }
  claim every label in labels {
    exchanged(ours, exchanges).get(label) == exchanged(theirs, exchanges).get(label)
  }

  if exchanges.size > 0 {
    exchanges_alike(ours, theirs, exchanges[..exchanges.size - 1], labels)
  }
}
