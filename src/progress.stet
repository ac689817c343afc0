// What one call keeps track of across all of its trees.

import ./calls { Options, Problem }
import ./guides { Guides }

pub data Progress { options: Options, guides: Guides, parts_left: Size, rejections_left: Size }

pub fn Progress.count_parts(edit self, count: Size) fails Problem {
  if count > @parts_left { fail :too_many_parts(@options.max_parts) }
  @parts_left -= count
}

pub fn Progress.count_rejected(edit self, count: Size) fails Problem {
  if count > @rejections_left { fail :too_many_rejected(@options.max_rejected) }
  @rejections_left -= count
}
