// The courses and their blocks, in the order that every edition keeps.
import icons { Icon }
import extra/sortable
import ../commands
import ../rules/editing { move_block }
import ../rules/menu { Course, Kind }
import ../store
import ../wording { block_title, course_title, noun }
import ./block_row { BlockRow }
import ./course_header { CourseHeader }

pub view Outline() {
  live lists = store.menu.courses.map(course => course.blocks)
  live board = sortable.board(
    @lists,
    block => block.id,
    block => block_title(block),
    on.move: store.change(it => move_block(edit it, value.id, value.to.list, value.to.index)),
  )

  <div class="stack" tabindex="-1">
    <p class="hint">
      "Click a dish, here or on the page, to change it. "
      <b>"L"</b> ", "
      <b>"D"</b>
      " and "
      <b>"T"</b>
      " put it in the lunch, dinner and takeout editions."
    </p>
    for at, course in store.menu.courses {
      <section class="course">
        <CourseHeader course={course}/>
        <sortable.Column
          board={@board}
          index={at}
          label={course_title(course)}
          by_handle_only={true}
        >
          view row(block) { <BlockRow block={block} allowed={course.editions}/> }
        </sortable.Column>
        <footer>
          <AddButton course={course} kind={:dish} label="Dish"/>
          <AddButton course={course} kind={:set_meal([])} label="Set meal"/>
          <AddButton course={course} kind={:note} label="Note"/>
        </footer>
      </section>
    }
    <button on.click={commands.add_course()}><Icon name={icons.plus}/>"Add a course"</button>
    <p class="hint">
      "A course with no dishes isn’t printed. For a note that stands by itself, add a course and leave its name empty."
    </p>
  </div>
}

view AddButton(course: Course, kind: Kind, label: Str) {
  <button
    class="ghost small"
    aria-label="Add a {noun(kind)} to {course_title(course)}"
    on.click={commands.add_block(course.id, kind)}
  >
    <Icon name={icons.plus}/>{label}
  </button>
}
