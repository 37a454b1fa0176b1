import widgets/tabs
import ../desk { Section }
import ../store
import ./design_panel { DesignPanel }
import ./marks_panel { MarksPanel }
import ./outline { Outline }
import ./shelf_panel { ShelfPanel }

pub view Editor() {
  <section class="editor" aria-label="Editor">
    <tabs.Tabs
      id="sections"
      class="sections"
      aria-label="Section"
      items={Section.all}
      selected={desk.section}
      on.select={desk.show_section(value)}
    >
      view label(section) {
        {section.label}
        if section == :shelf and not store.menu.shelf.is_empty() {
          <span class="badge" aria-hidden="true">"{store.menu.shelf.size}"</span>
        }
      }
    </tabs.Tabs>
    <tabs.Panel id="sections" class="panel" key={desk.section}>
      match desk.section {
        :dishes => <Outline/>
        :marks => <MarksPanel/>
        :design => <DesignPanel/>
        :shelf => <ShelfPanel/>
      }
    </tabs.Panel>
  </section>
}
