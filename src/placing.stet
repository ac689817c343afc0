// Works out where one alternative would put its pieces in a site.

import ./calls { Problem }
import ./geometry { Face, Length, are_slices, near_end, origin_of, reached, slice, tile }
import ./guides { Line, Track, seen_at }
import ./mirrors { are_child_lengths, can_fit, child_lengths, row_length }
import ./progress { Progress }
import ./proofs/choices { bounds_of, gives, is_child, lengths_of, marks_by }
import ./rows { lay_out, row_size }
import ./rules { Alternative, Detail, child_at, is_child_count }
import ./tree { Site }

// How an alternative would split a site.
pub data Plan { toward: Face, pieces: List<Site>, marks: List<Line> }

// The plan's pieces tile the site as the alternative allows, and it marks the lines that it names.
pub spec fn Plan.is_for(self, alternative: Alternative, site: Site, split_detail: Detail) -> Bool {
  @toward == site.face(alternative.split.toward)
    and tile(site.bounds, @toward, bounds_of(@pieces))
    and @marks == marks_by(alternative, @pieces.size, @toward, @pieces, split_detail)
    and is_child_count(alternative, @pieces.size)
    and every i, placed in @pieces {
      child_at(alternative, @pieces.size, i) is some(piece)
        and placed.rule == piece.rule
        and piece.allows(placed.bounds.length(@toward.axis))
    }
}

// Returns none if the alternative's pieces can't fill the site.
pub fn plan_for(
  alternative: Alternative,
  site: Site,
  split_detail: Detail,
  progress: Progress,
) -> Plan? fails Problem {
  proved require alternative.split.uses_guides_below(progress.guides.reaches.size)
  claim if fails problem { problem is :too_many_parts(_) }
  claim if succeeds and result is none {
    not can_fit(alternative, site.bounds.length(site.face(alternative.split.toward).axis))
  }

  claim if succeeds and result is some(plan) { plan.is_for(alternative, site, split_detail) }
  claim if succeeds and result is some(plan) {
    gives(
      alternative,
      site,
      progress.guides.reaches,
      seen_at(progress.guides.lines, split_detail),
      split_detail,
      plan.pieces,
    )
  }

  split = alternative.split
  toward = site.face(split.toward)
  total = site.bounds.length(toward.axis)
  length = try row_length(alternative, total)
  size = try row_size(split, length)

  // This comes before the row is built, since that alone could use up memory.
  if alternative.child_count(size) > progress.options.max_parts {
    fail :too_many_parts(progress.options.max_parts)
  }

  track = Track { origin: origin_of(site.bounds, toward), toward, split_detail }
  row = lay_out(split, size, length, progress.guides, track)
  place(alternative, site, track, child_lengths(alternative, row, length, total))
}

// Cuts the site into children of these lengths.
fn place(alternative: Alternative, site: Site, track: Track, lengths: [Length]) -> Plan {
  proved require track.toward == site.face(alternative.split.toward)
    and track.origin == origin_of(site.bounds, track.toward)
  proved require are_child_lengths(alternative, lengths, site.bounds.length(track.toward.axis))
  claim result.is_for(alternative, site, track.split_detail)
  claim lengths_of(result.pieces, track.toward) == lengths
  claim every i, placed in result.pieces { is_child(alternative, site, lengths.size, i, placed) }

  toward = track.toward
  var pieces = List<Site>(), marks = List<Line>(), offset = 0
  pieces.reserve(lengths.size)
  for i, piece_length in lengths {
    invariant pieces.size == i and offset == lengths[..i].sum()
    invariant every j in 0..i {
      is_child(alternative, site, lengths.size, j, pieces[j])
        and pieces[j].bounds.length(toward.axis) == lengths[j]
    }

    invariant marks == marks_by(alternative, lengths.size, toward, pieces, track.split_detail)
    invariant are_slices(site.bounds, toward, bounds_of(pieces))
    invariant reached(site.bounds, toward, bounds_of(pieces), i)
      == near_end(site.bounds, toward) + offset

    piece = alternative.child(lengths.size, i)
    role = alternative.role(lengths.size, i)
    pieces.push(site.child(piece, role, slice(site.bounds, toward, offset, piece_length)))
    if piece.mark is some(guide) {
      if role.marks_near_end { marks.push(track.line(guide, offset)) }
      if role.marks_far_end { marks.push(track.line(guide, offset + piece_length)) }
    }

    offset += piece_length
  }

  Plan { toward, pieces, marks }
}
