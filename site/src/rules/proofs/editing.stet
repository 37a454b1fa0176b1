part of editing

proof fn id_names_one_block(blocks: [Block], block: Block) {
  require has_distinct_ids(blocks) and blocks.any(it => identical(it, block))
  claim every other in blocks {
    if other.id == block.id { identical(other, block) }
  }

  prove blocks.count(it => it.id == block.id) <= 1

  spec same = blocks.filter(it => it.id == block.id)
  prove same.size == 1 and identical(same[0], block)
}

proof fn id_is_in_one_course(courses: [Course], at: Size, id: Int) {
  require has_distinct_ids(in_order(courses))
  require at < courses.size and courses[at].blocks.any(it => it.id == id)
  claim is_only_in(id, courses, at)

  split_around(courses, at)
  prove in_order(courses).count(it => it.id == id) <= 1
  prove not in_order(courses[..at]).any(it => it.id == id)
  prove not in_order(courses[at + 1..]).any(it => it.id == id)
  prove every course in courses[..at] { not course.blocks.any(it => it.id == id) }
  prove every course in courses[at + 1..] { not course.blocks.any(it => it.id == id) }
}
