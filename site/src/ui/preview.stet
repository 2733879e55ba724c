// Shows the sheet and its legend, with notes over them that don't print.
import extra/zoomable { Zoom, Zoomable }
import widgets/tabs
import ./editor
import ./handles { DragArea, Handles }
import ./markup
import ./overlay { Overlay }
import ./paper { Paper }
import ./tools { Hint, ToolLayer, Tools }
import ./viewport

table Side | title: Str {
  diagram  | "Diagram"
  legend   | "Legend"
}

var side = Side.diagram

pub view Preview() {
  <section class="preview" aria-label="The raised sheet">
    <header>
      <h2><span class="step">"3"</span>"See it raised"</h2>
      <tabs.Tabs
        id="sides"
        aria-label="Sheets"
        items={Side.all}
        selected={@side}
        on.select={
          @side = value
          markup.cancel()
        }
      >
        view label(tab) { {tab.title} }
      </tabs.Tabs>
    </header>
    <tabs.Panel id="sides">
      match @side {
        :diagram => <Diagram/>
        :legend => <LegendPages/>
      }
    </tabs.Panel>
  </section>
}

view Diagram() {
  var zoom = Zoom()

  <Tools zoom={@zoom}/>
  <DragArea zoom={edit @zoom}>
    <Zoomable
      label="Zoom the sheet"
      class="mount"
      class.upright={not editor.current.is_landscape}
      zoom={edit @zoom}
      most={viewport.most_zoom}
    >
      <div class="sheet">
        <Paper page={editor.layout.diagram} label="The raised diagram">
          <Overlay/>
        </Paper>
        if markup.tool is none {
          <Handles zoom={edit @zoom}/>
        } else {
          <ToolLayer zoom={edit @zoom}/>
        }
      </div>
    </Zoomable>
  </DragArea>
  <Hint/>
}

view LegendPages() {
  if editor.layout.legend.is_empty() {
    <p class="empty">"Name a part, and it will be listed here."</p>
  }
  for index, page in editor.layout.legend key index {
    <div class="mount" class.upright={not editor.current.is_landscape}>
      <Paper page={page} label="Legend, page {index + 1}"/>
    </div>
  }
}
