// Shows what proofreading has found.
import icons { Icon }
import widgets/menus
import ../commands
import ../desk
import ../layout/page_flags { Place }
import ../store
import ../wording { explain, place_title }

// One block's flags, under its row of the outline.
pub view BlockFlags(block: Int) {
  for at, finding in store.findings.filter(it => it.block == block) key at {
    <p class="flag">
      <Icon name={icons.flag}/>
      <span>{explain(finding.problem, store.menu)}</span>
      if finding.problem is :missing_dish(missing)
          and store.menu.shelf.any(it => it.block.id == missing.dish) {
        <button key={missing.dish} class="link" on.click={commands.put_back(missing.dish)}>
          "Put it back"
        </button>
      }
    </p>
  }
}

// Every flag in the previewed edition, behind a button that counts them.
pub view EditionFlags() {
  fn go_to(place: Place) {
    menus.close_popover()
    desk.go_to(place)
  }

  <menus.Popover class="small count" popup_label="Flags">
    view label() {
      <Icon name={icons.flag}/>{desk.flags.size.with_noun("flag", "flags")}
    }
    for at, flag in desk.flags key at {
      <button class="plain finding" on.click={go_to(flag.place)}>
        <strong>{place_title(flag.place, store.menu)}</strong>
        <span class="muted">{explain(flag.problem, store.menu)}</span>
      </button>
    }
  </menus.Popover>
}
