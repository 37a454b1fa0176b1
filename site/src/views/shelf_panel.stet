// What has been removed from the menu, newest first.
import icons { Icon }
import ../commands
import ../store
import ../wording { block_title, course_title }

pub view ShelfPanel() {
  if store.menu.shelf.is_empty() {
    <div class="empty">
      <Icon name={icons.archive}/>
      <p>"The shelf is empty. A dish that you remove waits here, ready for another week."</p>
    </div>
  }
  <ul class="list shelf" tabindex="-1">
    for shelved in store.menu.shelf key shelved.block.id {
      id = shelved.block.id
      title = block_title(shelved.block)
      <li>
        <div><strong>{title}</strong><small>"From {course_title(shelved.course)}"</small></div>
        <button class="small" aria-label="Put back {title}" on.click={commands.put_back(id)}>
          "Put back"
        </button>
        <button
          class="ghost icon small"
          aria-label="Delete {title}"
          data-tip="Delete"
          on.click={commands.delete_for_good(id)}
        >
          <Icon name={icons.trash_2}/>
        </button>
      </li>
    }
  </ul>
}
