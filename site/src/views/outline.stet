// The courses and their blocks, in the order that every edition keeps.
import extra/sortable
import ../rules/editing { move_block }
import ../store
import ../wording { block_title, course_title }
import ./block_row { BlockRow }
import ./course_header { CourseHeader }

pub view Outline() {
  live lists = store.menu.courses.map(course => course.blocks)
  live board = sortable.board(
    @lists,
    block => block.id,
    block => block_title(block),
    on.move: store.change(it => move_block(edit it, value.id, value.to.list, value.to.index)),
  )

  <div class="stack" tabindex="-1">
    for at, course in store.menu.courses {
      <section class="course">
        <CourseHeader course={course}/>
        <sortable.Column
          board={@board}
          index={at}
          label={course_title(course)}
          by_handle_only={true}
        >
          view row(block) { <BlockRow block={block} allowed={course.editions}/> }
        </sortable.Column>
      </section>
    }
  </div>
}
