import ../rules/menu { Course }
import ../store
import ../wording { course_title }
import ./edition_ticks { EditionTicks }

pub view CourseHeader(course: Course) {
  <header>
    <input
      id="course-{course.id}"
      aria-label="Course name"
      placeholder="No heading"
      maxlength="60"
      autocomplete="off"
      value={course.name}
      on.input={store.change_course(course.id, it => it.name = copy value, field: "name")}
    />
    <EditionTicks
      name={course_title(course)}
      ticked={course.editions}
      on.change={store.change_course(course.id, it => it.editions = copy value)}
    />
  </header>
}
