import icons { Icon }
import widgets/menus
import ../commands
import ../rules/editing { move_course }
import ../rules/menu { Course }
import ../store
import ../wording { course_title }
import ./edition_ticks { EditionTicks }

pub view CourseHeader(course: Course) {
  <header>
    <input
      id="course-{course.id}"
      aria-label="Course name"
      placeholder="No heading"
      maxlength="60"
      autocomplete="off"
      value={course.name}
      on.input={store.change_course(course.id, it => it.name = copy value, field: "name")}
    />
    <EditionTicks
      name={course_title(course)}
      ticked={course.editions}
      on.change={store.change_course(course.id, it => it.editions = copy value)}
    />
    <CourseMenu course={course}/>
  </header>
}

view CourseMenu(course: Course) {
  <menus.Menu class="ghost icon small" aria-label="More for {course_title(course)}">
    view label() { <Icon name={icons.ellipsis}/> }
    <menus.MenuItem
      disabled={store.menu.courses.first()?.id == course.id}
      on.click={store.change(it => move_course(edit it, course.id, -1))}
    >
      <Icon name={icons.arrow_up}/>"Move up"
    </menus.MenuItem>
    <menus.MenuItem
      disabled={store.menu.courses.last()?.id == course.id}
      on.click={store.change(it => move_course(edit it, course.id, 1))}
    >
      <Icon name={icons.arrow_down}/>"Move down"
    </menus.MenuItem>
    <menus.MenuItem on.click={commands.remove_course(course)}>
      <Icon name={icons.archive}/>"Remove course"
    </menus.MenuItem>
  </menus.Menu>
}
