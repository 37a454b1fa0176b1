import ./outline { Outline }

pub view Editor() {
  <section class="editor" aria-label="Editor">
    <div class="panel"><Outline/></div>
  </section>
}
